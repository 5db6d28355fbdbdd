.picker { max-width: 24rem }
.left-out li { padding-block: 0.5rem; overflow-wrap: anywhere }
.left-out button { flex: none }
.left-out small { white-space: normal }

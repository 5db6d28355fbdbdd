.picker { display: grid; gap: 1rem; align-items: start }

@media (width >= 40rem) {
  .picker { grid-template-columns: 1fr 10rem }
}

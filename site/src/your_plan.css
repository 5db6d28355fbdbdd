.parts { --gap: 1.25rem }
.parts :global(:is(h3, p, ol, ul)) { margin: 0 }
.parts :global(.stack) { --gap: 0.6rem }

.trades li { display: grid; gap: 0 1rem; padding-block: 0.5rem; overflow-wrap: anywhere }

@media (width >= 72rem) {
  .trades li { grid-template-columns: 14rem 1fr }
}

@import "stet/look";

/* Glacier blue. The build works out the rest of the colors from it. */
@palette { color: #1d6396 }

:root {
  --font-size: 0.9375rem;
  --font-heading: Charter, "Bitstream Charter", "Sitka Text", Cambria, Georgia, serif;
}

.sign-in { width: 100%; max-width: 24rem; margin-inline: auto }
.signed-out { visibility: hidden }
.sign-in-again { width: 26rem; border: 0; background: none; box-shadow: none }
.sign-in-again[open] { display: grid; gap: 1rem }
.sign-in-again > .row { order: -1 }
.sign-in-again::backdrop { background: var(--background) }
fieldset[name=code] { display: contents }

.with-icon { display: flex; align-items: center; gap: 0.75rem }
.two-lines { display: grid; min-width: 0 }
.two-lines small { color: var(--muted-foreground) }
.field { display: grid; gap: 0.25rem; align-content: start }
.apart { margin-inline-end: auto }

@media (width < 40rem) {
  .stats { grid-template-columns: repeat(3, auto); gap: 0.75rem }
  .stats dd { font-size: 1rem }
}

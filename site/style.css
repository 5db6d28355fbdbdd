@import "stet/look";

/* Glacier blue. The build works out the rest of the colors from it. */
@palette { color: #1d6396 }

:root {
  --font-size: 0.9375rem;
  --font-heading: Charter, "Bitstream Charter", "Sitka Text", Cambria, Georgia, serif;
}

.sign-in { width: 100%; max-width: 24rem; margin-inline: auto }
.signed-out { visibility: hidden }
.sign-in-again { width: 26rem; border: 0; background: none; box-shadow: none }
.sign-in-again[open] { display: grid; gap: 1rem }
.sign-in-again > .row { order: -1 }
.sign-in-again::backdrop { background: var(--background) }
fieldset[name=code] { display: contents }

.with-icon { display: flex; align-items: center; gap: 0.75rem }
.two-lines { display: grid; min-width: 0 }
.two-lines small { color: var(--muted-foreground) }
.field { display: grid; gap: 0.25rem; align-content: start }
.cards { display: grid; grid-template-columns: repeat(auto-fill, minmax(min(100%, 28rem), 1fr)); gap: 1rem; align-items: start }
.cards h3, h1 { overflow-wrap: anywhere }
.reading-width { width: 100%; max-width: 44rem; margin-inline: auto }
.note { white-space: pre-line; overflow-wrap: anywhere }
.count { margin-inline-start: 0.4em; padding: 0.05em 0.5em; border-radius: 1em; font-size: 0.85em; color: var(--primary-foreground); background: var(--primary) }
.apart { margin-inline-end: auto }

@media (width < 40rem) {
  .stats { grid-template-columns: repeat(3, auto); gap: 0.75rem }
  .stats dd { font-size: 1rem }
}

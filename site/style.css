@import "stet/look";

/* Glacier blue. The build works out the rest of the colors from it. */
@palette { color: #1d6396 }

:root {
  --font-size: 0.9375rem;
  --font-heading: Charter, "Bitstream Charter", "Sitka Text", Cambria, Georgia, serif;
}

/* The frame */
.shell { background: linear-gradient(var(--selected), transparent 20rem) no-repeat }
.brand { line-height: 1.1 }
main .brand { display: flex; align-items: center; gap: 0.5rem; font: 700 1.2rem var(--font-heading); text-decoration: none }
main.narrow { max-width: 42rem }
main.narrow form, main > .alert { max-width: none }
h1, h3, dialog h2 { overflow-wrap: anywhere }

.count {
  margin-inline-start: 0.4em;
  padding: 0.05em 0.5em;
  border-radius: 1em;
  font-size: 0.85em;
  color: var(--primary-foreground);
  background: var(--primary);
}

/* Signing in */
.sign-in { width: 100%; max-width: 24rem; margin-inline: auto }
.signed-out { visibility: hidden }
.sign-in-again { width: 26rem; border: 0; background: none; box-shadow: none }
.sign-in-again[open] { display: grid; gap: 1rem }
.sign-in-again > .row { order: -1 }
.sign-in-again::backdrop { background: var(--background) }
fieldset[name=code] { display: contents }

/* Pieces that several screens use */
.with-icon { display: flex; align-items: center; gap: 0.75rem }
td .with-icon { padding-block: 0.35rem }
.two-lines { display: grid; align-content: start; min-width: 0 }
.two-lines small { color: var(--muted-foreground) }
.field { display: grid; gap: 0.25rem; align-content: start }
.field > p { margin: 0 }
.note { white-space: pre-line; overflow-wrap: anywhere }
.apart { margin-inline-end: auto }
.reading-width { width: 100%; max-width: 44rem; margin-inline: auto }

/* A group of matches or offers has its heading beside its cards, if there's room. */
main section { border-top: 1px solid var(--border) }
.cards { display: grid; gap: 1rem }
article.card :is(h3, p) { margin: 0 }

@media (width >= 72rem) {
  .group { display: grid; grid-template-columns: 16rem 1fr; gap: 1rem 2rem; padding-top: 1.5rem }
  .group > div { grid-column: 2; margin: 0 }
}

/* A tablet has no room for the tables' columns, so it gets one column of cards, as a phone does. */
@media (width < 72rem) {
  .shell > main { max-width: 38rem }
  .toasts { --toasts-inset: auto 1rem 5rem auto }
  main > header > hgroup { flex-basis: 100% }
  .stats { grid-template-columns: repeat(3, auto); gap: 0.75rem }
  .stats dd { font-size: clamp(1rem, 3vw, 1.4rem) }
}

@media (48rem <= width < 58rem) {
  header .brand span { position: absolute; clip-path: inset(50%) }
}

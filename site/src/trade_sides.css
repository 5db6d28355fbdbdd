.sides { display: flex; gap: 0.5rem; container-type: inline-size; flex-wrap: wrap }
.trade-side { display: flex; flex: 1 1 0; gap: 0.75rem; padding: 0.85rem; border-radius: var(--radius); background: var(--muted) }
.lot { font-size: 1.1rem }
.lasts { margin-top: 0.4rem }
.status { font-size: 0.8125rem; white-space: normal }
.arrows { align-self: center; color: var(--muted-foreground) }

@container (width < 30rem) {
  .trade-side { flex-basis: 100% }
  .arrows { display: none }
}

.runway { display: grid; gap: 0.4rem; width: 100% }
.track { display: flex; height: 0.6rem; margin-bottom: 0.25rem; border-radius: 2px; background: var(--secondary) }

.fed { background: var(--chart-1) }
.beyond { background: var(--success-mark) }
.gap { background: repeating-linear-gradient(135deg, var(--destructive) 0 1.5px, var(--destructive-soft) 1.5px 5px) }
.track .harvest { z-index: 1; flex: none; width: 2px; margin: -0.25rem -1px }
.harvest { background: var(--foreground) }

.key { --gap: 0.25rem 1.25rem; margin: 0; padding: 0; color: var(--muted-foreground); font-size: 0.8125rem }
.key li { display: flex; align-items: center; gap: 0.4rem; margin: 0 }
.key i { width: 1.1rem; height: 0.6rem }
.key .harvest { width: 2px; height: 1rem }

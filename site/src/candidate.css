.meter { height: 0.45rem; overflow: hidden; border-radius: 1rem; background: var(--accent) }
.meter > div { height: 100%; border-radius: inherit; background: var(--ink); transition: width 0.6s }

.standings { display: grid; gap: 1rem; padding: 0; list-style: none }
.standings li { display: grid; grid-template-columns: auto minmax(0, 1fr) auto; align-items: baseline; gap: 0.25rem 0.7rem }
.standings .face { grid-row: span 3; align-self: start }
.standings .meter, .standings small { grid-column: 2 / -1 }
.standings strong { font-weight: 600 }
.left { color: var(--muted-foreground); font-size: 0.8125rem; white-space: nowrap }
.left b { color: var(--foreground); font-size: 1rem; font-variant-numeric: tabular-nums }

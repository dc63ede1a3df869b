.rules { display: grid; grid-template-columns: repeat(auto-fit, minmax(min(26rem, 100%), 1fr)); gap: 1.25rem }
.card { display: grid; align-content: start; gap: 0.7rem }
.card > * { margin-block: 0 }
.card > :global(svg) { width: 1.75rem; height: 1.75rem; color: var(--primary-text) }
.badge.primary { background: var(--card) }
.card p, textarea { font-size: 1rem }
.trial { margin-top: 1.25rem; background: var(--selected) }

.composer { gap: 0.75rem }
textarea { min-height: 6rem; font-size: 1rem; line-height: 1.5 }
output { font-variant-numeric: tabular-nums }
output:not(.danger) { color: var(--muted-foreground) }

.taken-down { display: flex; gap: 0.5rem; color: var(--muted-foreground) }
.taken-down :global(svg) { flex: none; margin-top: 0.2em }
bdi { color: var(--foreground) }

.right { display: grid; grid-template-columns: auto minmax(0, 1fr); gap: 0.6rem; margin-inline-start: clamp(0rem, 2vw - 0.5rem, 1.25rem) }
.right > :global(svg) { margin-top: 0.8rem; color: var(--ink) }
.reply {
  display: grid; gap: 0.6rem; padding: 0.9rem 1.1rem; border-radius: var(--radius);
  background: color-mix(in oklab, var(--tint) 45%, var(--background));
}
.reply.unused { padding-block: 0.65rem; border: 1px dashed var(--input); background: none; color: var(--muted-foreground) }
.free { background: var(--card); color: var(--ink) }
.grounds { display: flex; gap: 0.45rem; color: var(--muted-foreground); font-size: 0.8125rem }
.grounds :global(svg) { flex: none; margin-top: 0.15em }

.asked { display: grid; grid-template-columns: auto minmax(0, 1fr); align-items: start; gap: 1rem }
.asked > div { display: grid; gap: 0.45rem }
h2 { font-size: clamp(1.35rem, 4vw, 1.7rem); text-wrap: pretty }
.skipped {
  display: flex; align-items: center; gap: 0.6rem; padding: 0.9rem 1.25rem;
  border: 1px dashed var(--input); border-radius: var(--radius); color: var(--muted-foreground);
}

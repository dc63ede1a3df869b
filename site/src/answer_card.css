.answer { display: grid; gap: 0.6rem }
.body {
  display: grid; gap: 0.75rem; padding: 1.1rem 1.25rem;
  border: 1px solid var(--border); border-top: 3px solid var(--ink); border-radius: var(--radius); background: var(--card);
}
.cost { background: var(--tint); color: var(--ink) }

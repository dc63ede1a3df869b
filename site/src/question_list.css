.questions { display: grid; padding: 0; list-style: none }
.question { display: grid; grid-template-columns: auto minmax(0, 1fr); gap: 1rem; padding: 1.1rem 0; border-top: 1px solid var(--border) }
.question > div { display: grid; gap: 0.45rem }

.back {
  display: grid; justify-items: center; align-self: start; gap: 0; min-width: 3rem; padding: 0.35rem 0.25rem 0.45rem;
  border: 1px solid var(--border); border-radius: var(--radius); font-weight: 600; font-variant-numeric: tabular-nums;
}
.back:hover:enabled { border-color: var(--ring) }
.back[aria-pressed=true] { border-color: var(--ring); background: var(--selected); color: var(--primary-text) }
.back:disabled { opacity: 1; border-color: transparent; background: var(--secondary); color: var(--muted-foreground) }

.responses { display: flex; flex-wrap: wrap; align-items: center; gap: 0.35rem 0.5rem }
.answered { background: var(--tint); color: var(--ink) }
.skippers { color: var(--muted-foreground); font-size: 0.8125rem }

.elections {
  display: grid; grid-template-columns: repeat(auto-fill, minmax(min(24rem, 100%), 1fr));
  align-items: start; gap: 1.25rem; padding: 0; list-style: none;
}
h2 { font-size: 1.6rem }
.foot { display: flex; justify-content: space-between; gap: 1rem; padding-top: 1rem; border-top: 1px solid var(--border) }
.onward { display: flex; align-items: center; gap: 0.4rem; color: var(--primary-text); font-weight: 600 }

/* The title's link covers all of its card. */
.card { position: relative }
.card:hover { border-color: var(--ring) }
.covers { color: inherit; text-decoration: none }
.covers::after { content: ""; position: absolute; inset: 0 }

.rulings { display: grid; padding: 0; list-style: none }
li { display: grid; grid-template-columns: auto minmax(0, 1fr); gap: 0.9rem; padding: 1rem 0; border-top: 1px solid var(--border) }
li > div { display: grid; gap: 0.35rem }
li p { font-size: 1rem }
.seal { display: grid; place-items: center; width: 2.25rem; height: 2.25rem; border-radius: 50%; background: var(--selected); color: var(--primary-text) }

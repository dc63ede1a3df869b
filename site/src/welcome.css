.welcome {
  display: grid; grid-template-columns: repeat(auto-fit, minmax(min(22rem, 100%), 1fr));
  align-content: center; align-items: center; gap: 2.5rem; min-height: 100dvh;
  padding: 2rem max(1.25rem, 50vw - 31rem);
  background: linear-gradient(135deg, var(--selected), var(--background) 70%);
}
.pitch { display: grid; gap: 1.1rem; font-size: 1.1rem }
.pitch > :global(.logo) { font-size: 2rem }
h1 { font-size: clamp(2.2rem, 6vw, 3.5rem); line-height: 1.05 }
p { color: var(--muted-foreground) }
ul { display: grid; gap: 0.7rem; padding: 0; list-style: none }
li { display: flex; align-items: center; gap: 0.7rem }
li :global(svg) { color: var(--primary-text) }

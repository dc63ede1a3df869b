.masthead { display: grid; gap: 0.5rem }
.phase { display: flex; flex-wrap: wrap; align-items: center; gap: 0.6rem; color: var(--muted-foreground); font-size: 0.875rem }

.sections { display: flex; gap: 1.5rem; overflow-x: auto; box-shadow: inset 0 -1px var(--border) }
.sections a {
  display: flex; align-items: center; gap: 0.4rem; padding: 0.6rem 0; border-bottom: 2px solid transparent;
  color: var(--muted-foreground); font-weight: 500; text-decoration: none; white-space: nowrap; outline-offset: -2px;
}
.sections a:hover { color: var(--foreground) }
.sections a[aria-current] { border-color: var(--primary); color: var(--foreground) }

.forum { display: grid; grid-template-columns: minmax(0, 1fr) 19rem; align-items: start; gap: 1.5rem 2.5rem; margin-top: 1.5rem }
.forum.whole-width { grid-template-columns: minmax(0, 1fr) }
.forum > .stack { --gap: 1.25rem }
aside { position: sticky; top: 5rem }
.reminder a { color: inherit; font-weight: 600 }

@media (max-width: 56rem) {
  .forum { grid-template-columns: minmax(0, 1fr) }
  .sections { gap: 1rem }
  aside { position: static }
}

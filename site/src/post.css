header { display: flex; align-items: center; gap: 0.7rem }
header > div { display: grid; flex: 1; line-height: 1.3 }
.words { display: grid; gap: 0.6em; overflow: hidden; font: 1.1rem/1.55 var(--font-heading) }
mark { padding: 0 0.15em; border-radius: 0.2em; background: var(--warning-soft); color: inherit; box-shadow: 0 1.5px var(--warning-mark) }

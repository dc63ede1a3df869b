.reported { display: grid; gap: 0.75rem; padding-top: 1rem; border-top: 1px solid var(--border) }
ul { display: grid; gap: 0.4rem; padding: 0; list-style: none }
li { display: flex; flex-wrap: wrap; align-items: baseline; gap: 0 0.75rem; margin: 0 }
.words { overflow: hidden; font: 1.1rem/1.55 var(--font-heading) }

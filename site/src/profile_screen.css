.spending { display: grid; gap: 0.6rem; padding: 0; border: 0 }
header { display: flex; align-items: center; gap: 1rem; margin-bottom: 0.4rem }
header :global(.face) { width: 3.5rem; height: 3.5rem; font-size: 1.2rem }
h2 { font-size: 1.7rem }

.blocks { display: flex; height: 1.75rem; overflow: hidden; border-radius: 0.4rem; background: var(--accent) }
.unspent { background: var(--ink) }
.blocks a { flex: none; background: color-mix(in oklab, var(--ink) 30%, var(--tint)); box-shadow: inset 2px 0 var(--background); outline-offset: -3px }
.blocks a:hover { opacity: 0.8 }
.blocks a.wasted { background: repeating-linear-gradient(135deg, var(--ink) 0 2px, var(--tint) 2px 6px) }

.exchanges { display: grid; gap: 1.75rem; padding: 0 }
.exchange { display: grid; gap: 0.6rem }

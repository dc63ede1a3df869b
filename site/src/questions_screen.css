.ask { gap: 0.75rem; padding: 1rem }
.ask textarea { min-height: 3.5rem; font-size: 1rem }
.toolbar { display: flex; justify-content: space-between; gap: 0.75rem }
.toolbar .segmented { flex: none }
.search { display: grid; flex: 0 1 15rem; min-width: 0 }
.search input { width: 100% }

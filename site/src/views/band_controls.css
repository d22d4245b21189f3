.bands { outline: none }
.band { display: grid; grid-template-columns: minmax(0, 1fr); gap: 0.5rem }
.band p { display: flex; flex-wrap: wrap; gap: 0.25rem 0.5rem; align-items: center; justify-content: space-between; margin: 0; font-size: 0.8125rem }
.band b::first-letter { text-transform: uppercase }
.band:has(p) { padding: 0.5rem 0.625rem; border-radius: var(--radius); background: color-mix(in srgb, var(--muted) 60%, transparent) }

.split-row { display: grid; grid-template-columns: minmax(0, 1fr) auto; gap: 0.5rem; align-items: center; margin: 0 }

.yields { display: flex; gap: 2px; align-items: end; height: 2.25rem; margin-inline: 5px }
.yields div { flex: 1; min-height: 1px; border-radius: 2px 2px 0 0; background: var(--border) }
.yields .allowed { background: var(--primary) }

input[type="range"] { display: block; width: 100% }
small { font-size: 0.6875rem }

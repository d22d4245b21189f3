.cast-sheet { --plot-height: 20rem; --hole-opacity: 0.3; width: min(48rem, 100vw - 1.5rem); max-width: none }
.cast-sheet:has(figure:nth-child(3)) { width: min(72rem, 100vw - 1.5rem) }
.cast-sheet > * { margin-block: 0 }
.cast-sheet[open] { display: grid; gap: 0.75rem }

.verdict { display: flex; flex-wrap: wrap; gap: 0.5rem 1rem; align-items: center; justify-content: space-between; padding: 0.625rem 0.875rem; border-radius: var(--radius); background: color-mix(in srgb, var(--tone) 16%, transparent) }
.verdict p { margin: 0 }

.records { display: grid; grid-template-columns: repeat(auto-fit, minmax(15rem, 1fr)); gap: 1rem 1.5rem }
.records:has(:global(.split-line)) { grid-template-columns: repeat(auto-fit, minmax(min(18rem, 100%), 1fr)) }
figure { margin: 0 }
figcaption { margin-left: 3.25rem }
figcaption small { display: block; color: var(--muted-foreground) }

.wanted { --tone: #7f96ad29; fill: var(--tone) }
.flagged { --tone: var(--foreground) }
.key.flagged::before { border: 1.5px solid var(--tone); background: none }

path { stroke: var(--tone); stroke-linecap: round; stroke-width: 6px; vector-effect: non-scaling-stroke }
path.flagged { stroke-width: 7px }
.hollow { stroke: var(--background); stroke-width: 4.5px }

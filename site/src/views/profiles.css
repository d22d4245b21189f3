.profiles { --plot-height: 21rem }
.charts { display: grid; grid-template-columns: repeat(auto-fit, minmax(16rem, 1fr)); gap: 1rem 2rem }
.charts:has(> :nth-child(4)) { grid-template-columns: repeat(auto-fit, minmax(max(16rem, 40%), 1fr)) }

figure { margin: 0 }
figcaption { margin-left: 3.25rem; color: var(--muted-foreground) }
b { color: var(--foreground); font-variant-numeric: tabular-nums }

.reader { display: flex; gap: 0.75rem; align-items: center; font-weight: 400; white-space: nowrap }
.reader input { width: 10rem }

/* This keeps its height as casts are picked, so the charts don't move under the pointer. */
.picks { display: flex; gap: 0.375rem; align-items: center; min-height: 2.5rem; overflow-x: auto; outline: none }
.picks button { flex: none; color: var(--foreground) }

.median { --tone: var(--foreground) }

path { fill: none; stroke: var(--tone); stroke-linejoin: round; vector-effect: non-scaling-stroke }
path.median { stroke-dasharray: 6 4; stroke-width: 2px }
.bundle { stroke: light-dark(#0b8a8f, #4cf0d8); stroke-opacity: 0.33 }
.pointed { stroke: var(--primary-text); stroke-width: 2.5px }
.picked { stroke-width: 2.5px }
.cursor { stroke: var(--muted-foreground) }

.readout { display: grid; gap: 0.125rem; max-width: 15rem; margin: 0.25rem 0 0 3.25rem; padding: 0.375rem 0 0 }
.readout li { display: flex; align-items: center; margin: 0; font-size: 0.8125rem }
.readout b { margin-left: auto }

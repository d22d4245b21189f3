.coverage { --plot-height: 11rem }
.is-covered { --tone: light-dark(#dde4ea, #323c47) }

.coverage :global(.plot:has(.pointed)) { cursor: pointer }
rect { fill: var(--tone) }
.pointed rect { stroke: var(--foreground); stroke-width: 2.5px; vector-effect: non-scaling-stroke }

/* Only one year's label is measured, so they all have to be as wide. */
.coverage :global(.mark) { font-variant-numeric: tabular-nums }

/* Its room is kept, so the table doesn't move as it comes and goes. */
.pager { min-height: 2rem; margin-bottom: -0.75rem }

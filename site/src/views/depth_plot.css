.plot { position: relative; height: var(--plot-height); margin: 0.5rem 0 1.5rem 3.25rem; color: var(--muted-foreground); font-size: 0.6875rem; line-height: 1; white-space: nowrap }
.plot svg { position: absolute; inset: 0; width: 100%; height: 100%; overflow: visible }

/* A click is lost if an entry takes away the shape that was pressed, so no shape takes one. */
svg :global(*) { pointer-events: none }

.depth, .mark { pointer-events: none }
.depth { position: absolute; inset-inline: 0; border-top: 1px solid var(--border) }
.depth span { position: absolute; right: calc(100% + 0.375rem); translate: 0 -50% }
.mark { position: absolute; top: 100%; padding-top: 0.5rem; translate: -50% }
.mark::before { content: ""; position: absolute; top: 0; left: 50%; height: 0.3rem; border-left: 1px solid }
.mark.bare { width: 1px }

/* Among marks with no label, a longer line shows which one a label belongs to. */
.plot:has(.bare) .mark:not(.bare)::before { height: 0.5rem }

.hole { fill: var(--tone); fill-opacity: var(--hole-opacity, 1) }

/* A split's label is beside the plot, where it can't hide a reading or a hole. */
.plot:has(.split-line) { --split: light-dark(#3b2f8f, #cfc4ff); margin-right: 5.25rem }
.split-line { position: absolute; left: 0; right: -0.25rem; border-top: 2px dotted var(--split); translate: 0 -50%; pointer-events: none }
.split-label { position: absolute; left: calc(100% + 0.375rem); color: var(--split); font-weight: 600; translate: 0 -50%; pointer-events: none }

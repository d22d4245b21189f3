path { fill: none; vector-effect: non-scaling-stroke }
text { fill: #a9c1d4; font-size: 10px; paint-order: stroke; stroke: #0c2940aa; stroke-width: 2px }

.land { fill: #33495a }
.grid { stroke: #ffffff14 }
.date-line { stroke: #ffffff59; stroke-dasharray: 4 4 }
.region { fill: #ffffff0a; stroke: white; stroke-width: 1.5px }
.areas { fill: #4cf0d812; stroke: #4cf0d866 }
.halo { stroke: white; stroke-linecap: round; stroke-width: 14px }
.pin { stroke: var(--tone); stroke-linecap: round; stroke-width: 11px }
.corners { stroke: white; stroke-linecap: round; stroke-width: 9px }

.dots { stroke: var(--tone); stroke-linecap: round; stroke-width: calc(var(--dot) * var(--size, 1.25) * var(--shrink, 1)) }
.is-elsewhere, .is-out_of_season { --size: 0.75 }
.is-unlisted { --size: 0.9 }

/* The drawing shrinks on a phone, and its labels have to stay readable. */
@media (width < 34rem) {
  text { font-size: 16px }
  .dots { --shrink: 0.65 }
}

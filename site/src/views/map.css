#map { display: block; width: 100%; outline-offset: -2px; background: var(--sea); touch-action: none; user-select: none }

/* A click is lost if an entry takes away the shape that was pressed, so no shape takes one. */
#map :global(*) { pointer-events: none }

.tool-draw { cursor: crosshair }
.tool-pan { cursor: grab }

.toolbar { display: flex; gap: 0.125rem; align-items: center; padding: 0.375rem 0.5rem }
.hint { flex: 1; min-width: 0; margin: 0 0.625rem; overflow: hidden; color: var(--muted-foreground); font-size: 0.8125rem; text-overflow: ellipsis; white-space: nowrap }

@media (width < 34rem) {
  .hint { visibility: hidden }
}

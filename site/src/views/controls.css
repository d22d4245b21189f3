aside { display: grid; gap: 1rem; align-content: start; padding: 1.125rem 1.25rem }

@media (width >= 50rem) {
  aside { position: sticky; top: 0; height: 100dvh; overflow-y: auto; border-right: 1px solid var(--border) }
}

.pair { display: grid; grid-template-columns: repeat(2, minmax(0, 1fr)); gap: 0.375rem 0.5rem }

.yields { display: flex; gap: 2px; align-items: end; height: 2.25rem; margin-inline: 5px }
.yields div { flex: 1; min-height: 1px; border-radius: 2px 2px 0 0; background: var(--border) }
.yields .allowed { background: var(--primary) }

input[type="range"] { display: block; width: 100% }
small { font-size: 0.6875rem }

aside { position: sticky; top: 0; height: 100dvh; padding: 1.125rem 1.25rem; overflow-y: auto; border-right: 1px solid var(--border) }

.fields { display: grid; gap: 1rem }
.opener { position: fixed; right: 0.875rem; bottom: 0.875rem; z-index: 5; display: none; box-shadow: 0 2px 12px #0006 }
.closer { position: sticky; bottom: 0; width: 100%; margin-top: 1rem }

@media (width < 50rem) {
  aside { display: none }
  .opener { display: inline-flex }
}

.pair { display: grid; grid-template-columns: repeat(2, minmax(0, 1fr)); gap: 0.375rem 0.5rem }

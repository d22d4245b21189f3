.ends { display: grid; grid-template-columns: repeat(2, minmax(0, 1fr)); gap: 0.5rem }

/* A caption and four digits have to share half of the panel. */
.ends :global(label.input) { gap: 0; padding-inline: 0.5rem; font-size: 0.8125rem }
.ends :global(input) { padding-inline: 0 }

small { margin-left: 0.5rem; font-size: 0.6875rem; font-weight: 400; letter-spacing: 0; line-height: 1 }

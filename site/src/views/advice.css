/* A button that names several limits is wider than a phone. */
button { height: auto; max-width: 100%; padding-block: 0.25rem; white-space: normal }

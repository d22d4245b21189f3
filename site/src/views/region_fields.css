.edges { display: grid; grid-template-columns: repeat(4, minmax(0, 1fr)); gap: 0.5rem; padding: 0.5rem }

/* No unit follows an edge, and its letter needs the room. */
.edges :global(input) { padding-right: 0 }

@media (width < 58rem) {
  .edges { grid-template-columns: repeat(2, minmax(0, 1fr)) }
}

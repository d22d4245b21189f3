#map { display: block; width: 100%; background: var(--sea); user-select: none }

.gain { --tint: #2df5b0; --ink: var(--night) }
.loss { --tint: #7a2df0; --ink: white }

.edge { fill: var(--tint); fill-opacity: 0.3; stroke: var(--tint); stroke-width: 14; stroke-linejoin: round }
.loss .edge { stroke-dasharray: 40 24 }
:global(.boulder):hover .edge { stroke: white }
.disc { fill: var(--tint); stroke: var(--ink); stroke-width: 8 }
.sign { stroke: var(--ink); stroke-width: 20 }

.mark-key { margin: 0; padding: 0; color: var(--quiet); font-size: 0.75rem; line-height: 1.3; list-style: none }
.mark-key li { display: flex; align-items: center; gap: 5px; margin: 0 }
.mark-key svg { width: 1.25em }

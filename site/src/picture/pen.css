.pen { pointer-events: none; filter: drop-shadow(0 0 5px #000c) }
path { fill: none; stroke: var(--pen); stroke-linecap: round }
.elbow, .leader { stroke-width: 8 }
circle { fill: white; stroke: #3a2c00; stroke-width: 5 }
text { fill: var(--pen); stroke: var(--night); stroke-width: 20; stroke-linejoin: round; paint-order: stroke; font-size: 72px; font-weight: 800; text-anchor: middle }

.ring { pointer-events: none }
.ring path { fill: #fff2; stroke: white; stroke-width: 16; stroke-linejoin: round }
.ring text { fill: white }

.trail { pointer-events: none; filter: drop-shadow(0 0 8px black) }
.trail path { stroke-width: 24; stroke-linejoin: round }

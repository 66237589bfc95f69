.ewe { pointer-events: none; stroke-linecap: round }
.shadow { fill: #0003 }
.legs { stroke: #2a2624; stroke-width: 38 }
.fleece { fill: #f6f1e4; stroke: #b4ab97; stroke-width: 10 }
.raddle { fill: #d9486888 }
.head { fill: #2a2624 }
.eye { fill: white }
.shove { stroke-width: 20 }
.leaning .shove { stroke: white }

.bleat {
  pointer-events: none; fill: white; stroke: var(--night); stroke-width: 34; stroke-linejoin: round; paint-order: stroke;
  font-size: 140px; font-weight: 900; font-style: italic; text-anchor: middle;
}

.paints { position: absolute; width: 0; height: 0 }

.grit { --rock: #a39a86 }
.lime { --rock: #b9b8ae }
.whin { --rock: #7d8890 }
.iron { --rock: #ad8465 }

.tone-0 { --tone: var(--rock) }
.tone-1 { --tone: color-mix(in srgb, var(--rock) 86%, #fff3d6) }
.tone-2 { --tone: color-mix(in srgb, var(--rock) 84%, #33363a) }

.lit { stop-color: color-mix(in srgb, var(--tone) 85%, white) }
.body { stop-color: var(--tone) }
.shade { stop-color: color-mix(in srgb, var(--tone) 70%, #1c1d24) }

.heart { fill: #23211f }
.tops, .top, .face { stroke: #2b2824; stroke-width: 5; stroke-linejoin: round }
.top { fill: color-mix(in srgb, var(--rock) 72%, #fffbe9) }
.wedge .face, .wedge .top { fill: #e9b65c }
.grain { fill: none; stroke: #0002; stroke-width: 6; stroke-linecap: round }
.lichen-0 { fill: #d6dfb4aa }
.lichen-1 { fill: #cfb14e99 }
.lichen-2 { fill: #5d7a3c99 }
.overhang { fill: #000a }
.bulge { fill: #ff3b2470 }
.portrait { display: block; width: 100% }
.boulder { cursor: pointer }
.boulder:hover .face { stroke: white; stroke-width: 12 }

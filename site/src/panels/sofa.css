.john { --backdrop: #4f7cc9; --coat: #c79a5b; --hair: #e4e4e4; --skin: #efbf9b }
.alan { --backdrop: #c9584f; --coat: #232b3d; --hair: #2a2320; --skin: #e6b08c }
.gabby { --backdrop: #4fb08e; --coat: #8a3f9e; --hair: #2d1c14; --skin: #b5794f }

.quote { display: grid; grid-template-columns: 50px 1fr; align-items: center; gap: 12px }
svg { border-radius: 50%; background: var(--backdrop) }
.coat { fill: var(--coat) }
.hair { fill: var(--hair) }
.skin { fill: var(--skin) }
.shirt { fill: white }
.line { fill: none; stroke: #221a16; stroke-width: 1.4; stroke-linecap: round }

cite { display: block; color: var(--quiet); font-size: 0.68rem; font-style: normal; font-weight: 700; letter-spacing: 0.06em; text-transform: uppercase }
p { max-width: none; margin: 0; font-size: 0.98rem; line-height: 1.25 }

.theories { display: grid; align-content: space-between; gap: 10px }
.evidence { color: var(--quiet); font-size: 0.85rem }
.evidence b { color: var(--alarm) }
.evidence .holds { color: #6fe0a0 }

.commentary .quote { min-height: 66px; padding: 4px 10px; border-radius: var(--radius); background: var(--panel) }

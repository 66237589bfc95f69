.end-on {
  position: absolute; bottom: 1.2cqw; left: 1.2cqw; display: flex; align-items: center; gap: 0.8cqw; margin: 0; padding: 0.9cqw;
  border-radius: 6px; background: #0b1220d9; pointer-events: none;
}
svg { width: 10.5cqw }
figcaption { width: 7.4em; margin: 0; color: var(--quiet); font-size: max(8px, 1.6cqw); line-height: 1.2 }
b { display: block; margin-bottom: 0.3em; color: white; font-size: 1.7em; font-variant-numeric: tabular-nums }
.ground { fill: #5b9143 }
.slice { fill: #c4bfb0; stroke: var(--night); stroke-width: 14 }
.plumb { stroke: var(--alarm); stroke-width: 20; stroke-dasharray: 60 40 }

.end-on, .slice-mark { --mark: #ff7ae6 }
.key { color: var(--mark); font-weight: 700; white-space: nowrap }
.slice-mark { pointer-events: none; filter: drop-shadow(0 0 6px black) }
.cut { stroke: var(--mark); stroke-width: 14; stroke-dasharray: 60 30 }
.pointer { fill: var(--mark) }

.end-on { display: flex; flex: none; align-items: center; gap: 0.8cqw; height: var(--height); margin: 0; padding: 2px 0.9cqw }
svg { height: 100%; aspect-ratio: 1250 / 1680 }
figcaption { width: 10.5em; margin: 0; color: var(--quiet); font-size: clamp(8px, 2.3cqw, 11px); line-height: 1.15 }
b { display: block; color: white; font-size: 1.7em; font-variant-numeric: tabular-nums }
.ground { fill: #5b9143 }
.slice { fill: #c4bfb0; stroke: var(--night); stroke-width: 14 }
.plumb { stroke: var(--alarm); stroke-width: 20; stroke-dasharray: 60 40 }

.end-on, .slice-mark { --mark: #ff7ae6 }
.key { color: var(--mark); font-weight: 700; white-space: nowrap }
.slice-mark { pointer-events: none; filter: drop-shadow(0 0 6px black) }
.cut { stroke: var(--mark); stroke-width: 14; stroke-dasharray: 60 30 }
.pointer { fill: var(--mark) }

/* This leaves room for a blame button beside it. */
@container (max-width: 335px) {
  figcaption { width: 7.4em }
}

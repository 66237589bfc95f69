.end-on {
  position: absolute; bottom: 1.2cqw; left: 1.2cqw; display: flex; align-items: center; gap: 0.8cqw; margin: 0; padding: 0.9cqw;
  border-radius: 6px; background: #0b1220d9; pointer-events: none;
}
svg { width: 10.5cqw }
figcaption { width: 7.4em; margin: 0; color: var(--quiet); font-size: max(8px, 1.6cqw); line-height: 1.2 }
b { display: block; margin-bottom: 0.3em; color: white; font-size: 1.7em; font-variant-numeric: tabular-nums }
.ground { fill: #5b9143 }
.slice { fill: #c4bfb0; stroke: var(--night); stroke-width: 14 }
.plumb { stroke: var(--alarm); stroke-width: 20; stroke-dasharray: 60 40 }

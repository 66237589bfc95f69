.timeline { position: relative; border-radius: var(--radius); background: var(--panel) }
.timeline:has(:focus-visible) { outline: 2px solid var(--pen) }
svg { display: block; width: 100%; height: 64px }
path { vector-effect: non-scaling-stroke }

.tea { fill: #ffffff12 }
.laid { stroke: var(--team); stroke-width: min(2.5px, 0.25vw); opacity: 0.8 }
.rushed { stroke: white; opacity: 1 }
.belly { fill: var(--team); fill-opacity: 0.45; stroke: var(--team) }
.tumble { fill: var(--alarm) }
.frost { stroke: #8fa9ff; stroke-width: min(3px, 0.3vw) }
.sheep { stroke: white; stroke-width: min(4px, 0.6vw); stroke-linecap: round }

.milestones { position: relative; height: 19px; border-top: 1px solid var(--line); color: var(--quiet); font-size: 0.7rem }
.milestones span { position: absolute; padding-left: 4px; border-left: 1px solid var(--line); white-space: nowrap }
.legend { position: absolute; top: 48px; left: 5px; margin: 0; color: var(--quiet); font-size: 0.68rem }
.legend b { color: white }
.legend .frost { color: #8fa9ff }

.playhead { position: absolute; top: -3px; bottom: 0; width: 2px; margin-left: -1px; background: var(--pen) }
.playhead::before { content: ""; position: absolute; top: -3px; left: -7px; width: 16px; height: 16px; border-radius: 50%; background: var(--pen); box-shadow: 0 1px 5px #000 }

/* The slider is invisible, and its thumb has no width, so that it lines up with the chart. */
input { position: absolute; inset: 0; width: 100%; height: 100%; margin: 0; padding: 0; opacity: 0; cursor: ew-resize; appearance: none; touch-action: pan-y }
input::-webkit-slider-thumb { width: 1px; height: 84px; border: 0; appearance: none; transform: scaleX(40) }
input::-moz-range-thumb { width: 1px; height: 84px; border: 0 }

@media (max-width: 860px) {
  .legend { display: none }
}

/* A screen keeps the shape of a shot beside a taller card, or the shot would lose its sides. */
.screen { position: relative; overflow: hidden; border-radius: var(--radius); width: 100%; aspect-ratio: 10 / 7; container-type: inline-size }
.picture { position: absolute; width: 100%; height: 100%; user-select: none }

/* The caption shares a row with "Take it back", so it wraps and never covers that. */
.top-line { position: absolute; z-index: 1; inset: 8px 8px auto 0; display: flex; justify-content: space-between; align-items: start; gap: 4px; pointer-events: none }
.top-line > :global(button) { flex: none; pointer-events: auto }

.caption {
  margin: 2px 0 0; padding: 3px 18px 3px 10px;
  border-left: 6px solid var(--team); background: #0b1220e6; color: white;
  font-size: clamp(0.7rem, 2.3cqw, 1rem); font-weight: 800; letter-spacing: 0.05em; text-transform: uppercase; pointer-events: auto;
  clip-path: polygon(0 0, 100% 0, calc(100% - 8px) 100%, 0 100%);
}

/* The pen draws on the wall, so whoever is standing in front of it fades. */
.penned :global(.ewe) { opacity: 0.55 }
.penned :global(.waller) { opacity: 0.8 }

/* Stones can land anywhere on the grass, so the belly cam goes under the picture. A row is kept for it
   and the buttons, so that the timeline doesn't move from under a finger as they appear. */
.touchline {
  --height: 5rem; position: relative; display: flex; align-items: center; gap: 4px; min-height: var(--height); margin-top: 4px;
  border-radius: var(--radius); background: var(--panel); container-type: inline-size;
}
.inquiries { display: flex; flex-wrap: wrap; gap: 4px }
.inquiries button { border: 0; background: #d21f35; color: white; font-weight: 800; box-shadow: 0 2px 10px #0008 }
.hint { position: absolute; top: 8px; right: 8px; max-width: 48%; margin: 2px 0; padding: 2px 8px; border-radius: 4px; background: #0b1220b3; font-size: clamp(0.6rem, 1.8cqw, 0.8rem); line-height: 1.25; pointer-events: none }

/* More buttons fit in that row if only the first has all its words. */
button + button .lead { position: absolute; width: 1px; height: 1px; overflow: hidden; clip-path: inset(50%) }

@media (min-width: 861px) {
  .overlaid { position: absolute; right: 10px; bottom: calc(100% + 14px); display: grid }
  .overlaid .lead { position: static; clip-path: none }
}

@media (max-width: 860px) {
  .touchline { --height: 4.25rem }
  .inquiries button { min-height: 2rem; padding: 0 7px; gap: 4px; font-size: 0.75rem }
}

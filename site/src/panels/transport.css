.transport, .switches { display: flex; flex-wrap: wrap; align-items: center; gap: 8px }
.play { min-width: 6.2rem; font-weight: 700 }
nav { display: flex; flex-wrap: wrap; gap: 2px; margin-left: auto }
.alarming { color: var(--alarm); font-weight: 700 }

.jog {
  display: grid; place-items: center; width: 7.5rem; height: 2.1rem; border-radius: var(--radius);
  background: repeating-linear-gradient(90deg, var(--line) 0 3px, var(--night) 0 7px); box-shadow: inset 0 0 12px 3px var(--night), 0 0 0 1px var(--line);
  font-size: 0.75rem; cursor: ew-resize; touch-action: none; user-select: none;
}
.jog span { padding: 0 6px; border-radius: 4px; background: var(--night); pointer-events: none }

@media (max-width: 640px) {
  .jog { flex: 1 0 50% }
  .play { flex: 1 }
  nav { flex-wrap: nowrap; overflow-x: auto; margin-left: 0 }
  nav button { flex: none; padding-inline: 6px }
}

ol, ul { margin: 0; padding: 0; list-style: none }
li { margin: 0 }

.exhibits { display: grid; grid-template-columns: repeat(4, 1fr); gap: 4px }
.exhibits button { display: grid; justify-content: start; gap: 0; width: 100%; padding: 6px 4px; border-top: 3px solid var(--line); border-radius: 0; color: var(--quiet); font-size: 0.85rem; font-weight: 700; text-align: left }
.exhibits [aria-pressed=true] { border-color: var(--pen); background: none; color: white }
.exhibits small { font-weight: 400 }

/* The finding keeps its height, so that the button stays under the pointer from step to step. */
.finding { flex: none; max-width: none; min-height: 5.5em; margin: 8px 0; font-size: clamp(1rem, 1.35vw, 1.25rem); line-height: 1.35 }
.onward { flex: none; align-self: start; min-width: 13rem; min-height: 2.5rem; margin-bottom: 10px; font-size: 1rem; font-weight: 800 }

.line-up {
  display: flex; justify-content: center; align-items: start; gap: 4px; margin-top: auto; padding: 8px; border-radius: var(--radius);
  background: repeating-linear-gradient(var(--night) 0 17px, var(--line) 0 18px);
}
.line-up li { display: grid; flex: 0 1 min(8rem, 14vh); min-width: 0; font-size: 0.78rem; line-height: 1.15; text-align: center }
.line-up span { padding: 2px; background: var(--night) }
.line-up b { font-size: 1.3rem; font-weight: 900 }
.suspects li:first-child { color: var(--alarm) }

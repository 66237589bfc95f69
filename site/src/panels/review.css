ol, ul { margin: 0; padding: 0; list-style: none }
li { margin: 0 }

.exhibits { display: grid; grid-template-columns: repeat(4, 1fr); gap: 4px }
.exhibits button { display: grid; width: 100%; padding: 6px 4px; border-top: 3px solid var(--line); border-radius: 0; color: var(--quiet); font-size: 0.85rem; font-weight: 700; text-align: left }
.exhibits [aria-pressed=true] { border-color: var(--pen); background: none; color: white }
.exhibits small { font-weight: 400 }

.finding { margin: 12px 0; font-size: clamp(1rem, 1.45vw, 1.35rem); line-height: 1.4 }
.suspects { margin-bottom: 12px }
.suspects li { display: grid; grid-template-columns: 8rem 1fr 2.5rem; align-items: center; gap: 8px }
.suspects i { height: 10px; background: var(--alarm) }
.suspects b { text-align: right }
.onward { flex: none; margin-top: auto; min-height: 2.7rem; font-size: 1rem; font-weight: 800 }

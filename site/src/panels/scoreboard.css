.bug { display: grid; grid-template-columns: 1fr auto 1fr; overflow: hidden; border-radius: 6px; background: #050a14; font-variant-numeric: tabular-nums }
.team { display: flex; grid-row: 1; justify-content: end; align-items: center }
.team.side-1 { grid-column: 3; flex-direction: row-reverse; justify-content: start }
.name { padding: 0 12px; font-size: 0.85rem; font-weight: 800; letter-spacing: 0.04em; text-transform: uppercase; white-space: nowrap }
.score { display: grid; place-items: center; align-self: stretch; flex: none; width: 3.9rem; background: var(--team); color: var(--night); font-size: 1.25rem; font-weight: 900 }
.time { display: grid; grid-area: 1 / 2; width: 6rem; padding: 4px 0; background: white; color: var(--night); line-height: 1.1; text-align: center }
.time b { font-size: 1.1rem; font-weight: 900 }
.time small { color: #45516a; font-size: 0.68rem }

dl { display: grid; grid-template-columns: 1fr; gap: 12px; margin: 0 }
dl > div { display: grid; grid-template-columns: 1fr 1fr; gap: 0 4px }
dt { grid-area: 1 / 1 / 2 / 3; color: var(--quiet); text-align: center }
dd { display: grid; grid-area: 1 / 1; gap: 3px; margin: 0; font-variant-numeric: tabular-nums; background: linear-gradient(0deg, var(--line) 6px, transparent 0) }
dd.side-1 { grid-area: 1 / 2; text-align: right }
dd i { height: 6px; background: var(--team) }
dd.side-0 i { justify-self: end }

@media (max-width: 480px) {
  .name { padding: 0 6px; font-size: 0.7rem; letter-spacing: 0 }
  .score { width: 3.3rem; font-size: 1.1rem }
}

p { max-width: none; margin: 0 }

.totals { display: flex; flex-wrap: wrap; gap: 5px; margin: 0 0 12px }
.totals > div { display: block; flex: 1; padding: 4px 8px; border-radius: 6px; background: var(--night) }
.totals .total { flex: 2 0 8rem }
dt { color: var(--quiet); font-size: 0.7rem }
dd { margin: 0; font-size: 1.3rem; font-weight: 800; font-variant-numeric: tabular-nums }
.total dd { color: var(--pen) }

.verdict { margin-bottom: 12px; padding-left: 10px; border-left: 4px solid var(--line); font-weight: 700 }
.overturned { border-color: var(--pen) }
.link.row-link { color: var(--pen); text-align: left; text-decoration: underline; white-space: normal }

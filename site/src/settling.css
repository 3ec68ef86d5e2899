dl { display: grid; margin: 10px 0 14px }
dl > div { display: flex; flex-wrap: wrap; align-items: center; gap: 2px 8px; padding: 8px 0; border-bottom: 1px solid var(--border) }
dt { width: 3.6em; color: var(--foreground); font-weight: 700 }
dd { margin: 0; font-size: 0.85rem; font-variant-numeric: tabular-nums }
.badge { margin-inline-start: auto; font-size: 0.78rem }

svg { display: block; width: 100%; max-width: 34rem; overflow: visible }
text { fill: var(--muted-foreground); font-size: 11px }
.title { font-weight: 600 }
.up { text-anchor: end }
.across { text-anchor: middle }
line { stroke: var(--border) }
polyline { fill: none; stroke: var(--copper); stroke-width: 2.5; stroke-linejoin: round }
.unsettled polyline { stroke: var(--destructive) }

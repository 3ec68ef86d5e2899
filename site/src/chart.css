svg { display: block; width: 100%; margin-top: 8px; overflow: visible; cursor: ew-resize; touch-action: pan-y; user-select: none }
text { fill: var(--muted-foreground); font-size: 11px }
text.end { text-anchor: end }
text.middle { text-anchor: middle }
.title { font-weight: 600 }
.rule { stroke: var(--border) }

.zone { fill: var(--success-soft); opacity: 0.7 }
.target-line { stroke: var(--success-mark); stroke-width: 1.5; stroke-dasharray: 4 3 }
.target-name { fill: var(--success); stroke: var(--card); stroke-width: 3; paint-order: stroke; font-weight: 600 }

.dots { stroke: var(--steel); stroke-width: 2.6; stroke-linecap: round; opacity: 0.5 }
.frontier { fill: none; stroke: var(--copper); stroke-width: 2; stroke-linejoin: round }

.letter line { stroke: var(--advice) }
.letter circle { fill: var(--advice) }
.letter text { fill: var(--card); font-weight: 700 }

.now { fill: var(--foreground); stroke: var(--card); stroke-width: 2; transition: cx 0.3s, cy 0.3s }
.now.overloaded { fill: var(--card); stroke: var(--warning-mark) }
.now-name { fill: var(--foreground); stroke: var(--card); stroke-width: 3; paint-order: stroke; font-weight: 700 }
.ghost { fill: none; stroke: var(--foreground); stroke-width: 2; stroke-dasharray: 3 2 }

header { display: flex; align-items: center; gap: 4px 12px }
header h2 { flex: none }
header p { flex: 1; overflow: hidden; text-overflow: ellipsis; white-space: nowrap }

.flowsheet { display: block; width: 100%; margin: 6px auto 10px }
.down { max-width: 420px }
text { fill: var(--muted-foreground); font-size: 12.5px; text-anchor: middle }
tspan, .name { fill: var(--foreground); font-weight: 700 }

.pipe { --pulp: color-mix(in oklab, var(--copper) var(--richness), var(--rock)) }
.unsettled .returning { --pulp: var(--destructive) }
.pipe.overloaded { --pulp: var(--warning-mark) }
.overload tspan { fill: var(--warning) }
.pipe path { fill: none; transition: stroke-width 0.3s }
.casing { stroke: var(--card) }
/* A casing shows which of two crossing pipes is on top. The feed is joined, and not crossed. */
.pipe-feed .casing { display: none }
.across .pipe-feed text, .across .pipe-scavenger_froth .overload { text-anchor: start }
.stream { stroke: var(--pulp) }
.pipe .arrow { fill: var(--pulp) }
.drift { stroke: var(--card); stroke-dasharray: 0 16; stroke-linecap: round; opacity: 0.75 }
.dry .stream { stroke-dasharray: 4 4 }
.dry .drift, .dry .arrow { display: none }

.pulp { fill: color-mix(in oklab, var(--duty) 14%, var(--card)); stroke: var(--duty); stroke-width: 2 }
.froth { fill: color-mix(in oklab, var(--duty) 70%, var(--card)); stroke: var(--card) }
.idle .pulp { fill: var(--card); stroke-dasharray: 5 4 }
.vessel .name { fill: var(--duty); font-size: 14px }
.full { fill: var(--destructive); font-weight: 700 }

.outlet rect { fill: var(--muted); stroke: var(--rock); stroke-width: 1.5 }
.outlet text { text-anchor: start }
.outlet .name { font-size: 14px }
.outlet-concentrate rect { fill: color-mix(in oklab, var(--copper) 14%, var(--card)); stroke: var(--copper) }

@media (prefers-reduced-motion: no-preference) {
  .drift { animation: drift 0.9s linear infinite }
}

@keyframes drift { to { stroke-dashoffset: -16 } }

@media (max-width: 760px) {
  header { flex-wrap: wrap; justify-content: space-between }
  header p { flex-basis: 100%; order: 1; height: 2.6em; line-height: 1.3; white-space: normal }
}

.target { display: flex; align-items: center; gap: 10px; margin-top: 6px }
.target label { flex: none }
.target [type="range"] { flex: 1; min-width: 0 }
#typed-target { flex: none; width: 4.4em; font-weight: 700; font-variant-numeric: tabular-nums; text-align: end }
#typed-target:invalid { border-color: var(--destructive) }
.target b { margin-inline-start: -6px }

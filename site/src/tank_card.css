.tank { display: flex; flex: 1; align-items: center; gap: 6px; min-width: 0 }
.facts { display: grid; flex: 1; min-width: 0; line-height: 1.3 }
.facts strong { overflow-wrap: anywhere }
.facts small { color: var(--muted-foreground); font-size: 0.78rem }
.title { display: flex; flex-wrap: wrap; align-items: baseline; gap: 0 6px }
.lift { white-space: nowrap }
.bar { height: 3px; margin-top: 2px; border-radius: 2px; background: var(--secondary) }
.bar span { display: block; height: 100%; border-radius: inherit; background: var(--duty); transition: width 0.3s }

.picture { display: grid; flex: none; place-items: center; width: 38px; height: 44px }
.wall { fill: none; stroke: var(--steel); stroke-width: 2; stroke-linecap: round }
.pulp { fill: color-mix(in oklab, var(--duty) 35%, var(--card)) }
.froth { fill: var(--duty); stroke: var(--card); stroke-width: 0.8 }
.bubble { fill: var(--card) }

@media (prefers-reduced-motion: no-preference) {
  .bubble { animation: rise 2.4s linear infinite }
  .bubble:nth-of-type(2) { animation-delay: -1.4s }
  .bubble:nth-of-type(3) { animation-delay: -0.6s }
  .bubble:nth-of-type(4) { animation-delay: -1.9s }
}

@keyframes rise {
  from { opacity: 0 }
  25% { opacity: 1 }
  to { translate: 0 -19px }
}

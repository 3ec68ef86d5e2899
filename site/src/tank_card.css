/* A short name always has room for its longest word. If need be, the picture moves over. */
.tank {
  display: grid;
  flex: 1;
  grid-template:
    "picture name options" auto
    "volume work work" auto
    / minmax(0, 42px) minmax(min-content, 1fr) auto;
  align-items: center;
  column-gap: 6px;
  min-width: 0;
  line-height: 1.2;
}

.long-name { grid-template-areas: "name name name" "picture . options" "volume work work" }
.long-name strong { margin: 2px 4px 4px 0; font-size: 0.92rem; overflow-wrap: anywhere }

strong { grid-area: name }
small { color: var(--muted-foreground); font-size: 0.78rem; white-space: nowrap }
.options { grid-area: options; margin-inline-end: 2px }
.picture, .volume { justify-self: end; width: 42px }
.volume { display: flex; grid-area: volume; justify-content: center }
.work { display: grid; grid-area: work; min-width: 0; padding-inline-end: 10px }
.last-duty, .piping { grid-column: 1 / -1; margin-top: 5px; padding-inline-end: 6px; white-space: normal }
.bar { height: 3px; margin-top: 2px; border-radius: 2px; background: var(--secondary) }
.bar span { display: block; height: 100%; border-radius: inherit; background: var(--duty); transition: width 0.3s }

/* These are the widths at which the columns are narrowest. */
@media (max-width: 900px), (1260px < width <= 1330px) {
  .verb { display: none }
}

@media (max-width: 420px), (760px < width <= 900px) {
  .tank { column-gap: 2px }
  .options { margin-inline-start: -6px }
  /* A long name starts above the handle, to have the whole width of the card. */
  .long-name strong { margin-inline-start: -24px; font-size: 0.88rem }
}

@media (max-width: 420px) {
  small { font-size: 0.7rem }
}

.picture { display: grid; grid-area: picture; place-items: end center; height: 34px }
.wall { fill: none; stroke: var(--steel); stroke-width: 2; stroke-linecap: round }
.pulp { fill: color-mix(in oklab, var(--duty) 35%, var(--card)) }
.froth { fill: var(--duty); stroke: var(--card); stroke-width: 0.8 }
.bubble { fill: var(--card) }

@media (prefers-reduced-motion: no-preference) {
  .bubble { animation: rise 2.4s linear infinite }
  .bubble:nth-of-type(2) { animation-delay: -1.4s }
  .bubble:nth-of-type(3) { animation-delay: -0.6s }
  .bubble:nth-of-type(4) { animation-delay: -1.9s }
}

@keyframes rise {
  from { opacity: 0 }
  25% { opacity: 1 }
  to { translate: 0 -19px }
}

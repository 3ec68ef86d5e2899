@import "stet/look";

@palette { color: #b4571f; gray: warm }

:root {
  --font-size: 15px;
  --copper: light-dark(#c4642a, #ec9257);
  --advice: light-dark(#2160c4, #86b4fa);
  --rock: light-dark(#a5abb5, #565d69);
  --steel: light-dark(#6b7280, #9aa3b2);
  --rougher: light-dark(#a84e17, #f0a06a);
  --scavenger: light-dark(#0f7275, #5cc8c6);
  --cleaner: light-dark(#6a4bb8, #b7a2f5);
}

:root, body { background: light-dark(#f5f1ec, #141210) }

main { display: grid; grid-template-columns: minmax(0, 1fr); gap: 14px; max-width: 1480px; margin: 0 auto; padding: 16px 20px 40px }

.duty-rougher { --duty: var(--rougher) }
.duty-scavenger { --duty: var(--scavenger) }
.duty-cleaner { --duty: var(--cleaner) }
.duty-out { --duty: var(--muted-foreground) }

.masthead { display: flex; flex-wrap: wrap; align-items: center; justify-content: space-between; gap: 8px 20px }
.masthead h1 { margin: 0; font-size: 1.45rem }
.masthead p { margin: 0; color: var(--muted-foreground) }
.toolbar { display: flex; flex-wrap: wrap; align-items: center; gap: 6px }

.panel { padding: 14px 16px; border: 1px solid var(--border); border-radius: 14px; background: var(--card) }
.workbench { display: grid; grid-template-columns: minmax(0, 1fr) minmax(400px, 30.5%); gap: 14px }
.pile { display: flex; flex-direction: column; gap: 14px; min-width: 0 }
.pile > :last-child { flex: 1 }
.board-panel { display: flex; flex-direction: column }

.panel-head { display: flex; flex-wrap: wrap; align-items: start; justify-content: space-between; gap: 4px 12px; margin-bottom: 10px }
/* A table takes the colour of the panel that it's in. */
.panel tr { --row-background: var(--card) }
.panel th { background: var(--card) }
.panel table { font-size: 0.92rem }
.panel td { height: auto; padding-block: 7px }
.panel h2 { margin: 0; font-size: 1.05rem }
.caption { margin: 0; font-size: 0.85rem }
.caption:not(.danger) { color: var(--muted-foreground) }

@media (max-width: 1260px) {
  .workbench { grid-template-columns: minmax(0, 1fr) }
  .aside { display: grid; grid-template-columns: repeat(auto-fit, minmax(min(22rem, 100%), 1fr)) }
}

@media (max-width: 760px) {
  main { padding: 12px 10px 32px }
  .toolbar { flex: 1; justify-content: space-between; gap: 2px }
  .toolbar > button:not(.icon) { padding-inline: 8px }
  .panel { padding: 12px 10px }
}

/* These are the parts that extra/sortable draws round a tank's card. */
.tanks .sortable-row { gap: 0; padding: 6px 0; border-radius: 9px }
.tanks .sortable-row:has(.long-name) .sortable-handle { align-self: end }

.board {
  flex: 1;
  display: grid;
  grid-template-columns: repeat(4, minmax(0, 1fr));
  gap: 10px;
}

.duty {
  display: flex;
  flex-direction: column;
  border-top: 3px solid var(--duty);
  border-radius: 4px 4px 10px 10px;
  background: color-mix(in oklab, var(--duty) 8%, var(--card));
}

.duty-out {
  background: repeating-linear-gradient(135deg, var(--muted) 0 8px, transparent 8px 16px);
  box-shadow: inset 0 0 0 1px var(--border);
}

header { display: grid; padding: 10px 12px 4px }
h3 { margin: 0; color: var(--duty); font-size: 1rem }
header p { grid-area: 2 / 1; margin: 0; color: var(--muted-foreground); font-size: 0.8rem }

/* The notice lies over the job, so that the cards stay still under a drag. */
.barred { --duty: var(--muted-foreground); background: var(--destructive-soft); outline: 1px dashed var(--destructive) }
.barred .job { visibility: hidden }
header .bar-notice { color: var(--destructive); font-weight: 700 }

/* The list fills its column, so that a tank can be dropped anywhere in it. */
.tanks { flex: 1; min-height: 5rem; margin: 0; padding: 8px }
.tanks:not(:has(:global(li)))::before {
  content: "Drop a tank here";
  padding: 18px 8px;
  border: 1px dashed var(--input);
  border-radius: 9px;
  color: var(--muted-foreground);
  font-size: 0.85rem;
  text-align: center;
}
.barred .tanks:not(:has(:global(li)))::before { visibility: hidden }

@media (max-width: 760px) {
  .board { grid-template-columns: repeat(2, minmax(0, 1fr)); gap: 6px }
  .tanks { padding: 4px }
}

/* Two cards side by side would be too narrow for their words. */
@media (width < 360px) {
  .board { grid-template-columns: minmax(0, 1fr) }
}

.scoreboard {
  display: grid;
  grid-template-columns: repeat(4, minmax(0, 1fr));
  gap: 10px;
  margin: 0;
}

.tile {
  padding: 10px 12px;
  border: 1px solid var(--border);
  border-radius: 14px;
  background: var(--card);
}

.previewing .tile { border: 1px dashed var(--copper) }
.tile.flagged { border-color: var(--destructive); background: var(--destructive-soft) }
.tile.overloaded { border-color: var(--warning-mark); background: var(--warning-soft) }

.alert { margin: 0; font-size: 0.9rem }
.alert ul { margin: 0; padding: 0; list-style: none }
.faded { opacity: 0.35 }

dt { color: var(--muted-foreground); font-size: 0.85rem; font-weight: 600 }
dd { margin: 0; white-space: nowrap }

.figure { display: flex; align-items: baseline; gap: 4px; height: 2.6rem; line-height: 2.6rem }
.figure b { font-size: 2.1rem; font-variant-numeric: tabular-nums; letter-spacing: -0.02em }
.figure small { color: var(--muted-foreground); font-size: 0.95rem }
.figure .badge { align-self: center; margin-inline-start: auto }
.verdict { align-items: center; gap: 8px; font-size: 1.3rem }
.verdict b { font-size: inherit }
.note { overflow: hidden; color: var(--muted-foreground); font-size: 0.8rem; text-overflow: ellipsis }

@media (max-width: 760px) {
  .scoreboard { grid-template-columns: repeat(2, minmax(0, 1fr)); gap: 8px }
  .tile { padding: 8px 10px }
  .figure b { font-size: 1.6rem }
  .note { font-size: 0.74rem }
}

/* At these widths a note may need two lines. Each has room for them, so the tiles keep their size. */
@media (max-width: 900px), (1260px < width <= 1330px) {
  .note { height: 2.6em; line-height: 1.3; white-space: normal }
  .verdict b { font-size: 1.1rem }
}

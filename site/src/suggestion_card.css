.suggestion { display: flex; align-items: center; gap: 10px; padding: 9px 4px 9px 0; border-top: 1px solid var(--border) }
.suggestion:last-child { padding-bottom: 0 }

.letter {
  display: grid;
  flex: none;
  place-items: center;
  width: 24px;
  height: 24px;
  border-radius: 50%;
  background: var(--advice);
  color: var(--card);
  font-size: 0.8rem;
  font-weight: 700;
}

.body { flex: 1; min-width: 0 }
.moves { margin: 0; padding: 0; list-style: none; overflow-wrap: anywhere }
.moves span { color: var(--duty); font-weight: 600 }
.result { display: flex; flex-wrap: wrap; gap: 0 10px; margin: 2px 0 0; color: var(--muted-foreground); font-size: 0.8rem }
.result b { color: var(--foreground) }

.loss { display: inline-flex; align-items: center; gap: 8px }
.loss b { min-width: 3em }
.bar { height: 8px; border-radius: 4px; background: var(--copper) }
.purity-change { font-size: 0.85rem }

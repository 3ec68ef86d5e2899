/* extra/data_table draws the rows and the cells, so this sheet reaches them by :global. */

/* The moves keep their share of the table, and the names and the figures wrap instead. */
#outages :global(td) { overflow-wrap: anywhere }
#outages :global(th:nth-child(3)) { width: 30% }

#tank-to-idle { scroll-margin-top: 30vh }
#outages :global(tr:has(#tank-to-idle:focus)) { --row-background: var(--success-soft) }

.loss { display: inline-flex; align-items: center; gap: 8px }
.loss b { min-width: 3em }
.bar { height: 8px; border-radius: 4px; background: var(--copper) }
.purity-change { font-size: 0.85rem }

#log { --background: var(--panel); outline: 0; break-inside: auto }

.totals { display: flex; flex-wrap: wrap; gap: 0.4rem 2rem; margin: 0 }
dt { font-size: 0.8rem }
dd { margin: 0; font-size: 1.3rem; font-weight: 700; font-variant-numeric: tabular-nums }

.row-link { font-weight: 700; overflow-wrap: anywhere }

.verdict-badge {
  display: inline-flex;
  align-items: center;
  gap: 0.3rem;
  padding: 0.1rem 0.5rem;
  font-weight: 600;
  white-space: nowrap;
  border-radius: var(--radius);
  background: var(--verdict);
  color: var(--on-verdict);
}

#log :global(:is(th, td)) { padding: 0.3rem 0.5rem; white-space: normal; overflow-wrap: anywhere }
#log :global(td:nth-child(9)) { white-space: pre-line }

@media screen {
  /* A long log scrolls by itself, so its buttons and its latest trucks are in sight together. */
  :global(#log-entries) { max-height: max(16rem, 100dvh - 19rem); contain: content }

  /* Each row is laid out alone, so a keystroke doesn't have them all measured again. */
  #log :global(:is(table, thead, tbody)) { display: block; min-width: 0 }
  #log :global(thead) { position: sticky; top: 0; z-index: 2; background: var(--panel) }

  #log :global(tr) {
    display: grid;
    grid-template-columns: 6rem 10rem 4rem 4rem 7.5rem 8rem 1fr 1fr 1.3fr 3rem;
    align-items: center;
    height: auto;
    border-bottom: 1px solid var(--border);
    background: var(--row-background);
    contain: content;
  }

  #log :global(:is(th, td)) { width: auto; min-width: 0; max-width: none; height: auto; border: 0; background: none; box-shadow: none }
}

/* The table's own cards would give each figure a line, and a phone would hold two trucks. */
@media screen and (max-width: 62rem) {
  .verdict-badge { font-size: 0.875rem }
  #log > header h2 { flex-basis: 100% }
  .totals { display: grid; grid-template-columns: repeat(4, auto); gap: 0.6rem; align-items: end }

  #log :global(tr) {
    grid-template-columns: 2.8rem 2.8rem 5rem minmax(0, 1fr) auto;
    gap: 0.1rem 0.4rem;
    align-items: start;
    padding: 0.2rem 0.4rem 0.6rem;
  }

  #log :global(:is(thead, td:empty)) { display: none }
  #log :global(td) { padding: 0; text-align: start }
  #log :global(td::before) { display: block; font-size: 0.75rem; color: var(--muted-foreground) }
  #log :global(td:nth-child(1)) { grid-area: 1 / 1 / 2 / 3; align-self: center }
  #log :global(td:nth-child(2)) { grid-area: 1 / 3 / 2 / 5; align-self: center; overflow: visible }
  #log :global(td:nth-child(3)::before) { content: "Ratio" }
  #log :global(td:nth-child(4)::before) { content: "Limit" }
  #log :global(td:nth-child(5)::before) { content: "Added on site" }
  #log :global(td:nth-child(6)::before) { content: "Allowance" }
  #log :global(td:nth-child(6)) { grid-column: 4 / -1 }
  #log :global(td:nth-child(n + 7)) { grid-column: 1 / -1 }
  #log :global(td:nth-child(10)) { grid-area: 1 / 5 }
}

@media print {
  #log.is-empty, #log :global(tr > :nth-child(10)) { display: none }
  #log :global(table) { table-layout: auto }
  #log :global(tr > :is(th, td):nth-child(n)) { width: auto; height: auto; padding: 0.25rem; font-size: 0.68rem; overflow-wrap: normal }
  .row-link, #log :global(td:nth-child(-n + 6)) { white-space: nowrap }
  #log :global(tr > td:nth-child(7)) { min-width: 4rem; overflow-wrap: anywhere }
  #log :global(tr > td:nth-child(9)) { min-width: 9rem; overflow-wrap: anywhere }
  #log :global(tr) { break-inside: avoid }
}

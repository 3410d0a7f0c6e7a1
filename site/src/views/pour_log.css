#log { --background: var(--panel); outline: 0 }

.totals { display: flex; flex-wrap: wrap; gap: 0.4rem 2rem; margin: 0 }
dt { font-size: 0.8rem }
dd { margin: 0; font-size: 1.3rem; font-weight: 700; font-variant-numeric: tabular-nums }

.row-link { font-weight: 700 }

.verdict-badge {
  display: inline-flex;
  align-items: center;
  gap: 0.3rem;
  padding: 0.1rem 0.5rem;
  font-weight: 600;
  white-space: nowrap;
  border-radius: var(--radius);
  background: var(--verdict);
  color: var(--on-verdict);
}

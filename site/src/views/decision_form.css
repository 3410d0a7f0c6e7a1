.decision {
  display: grid;
  grid-template-columns: minmax(0, 1fr);
  gap: 0.5rem;
  padding: 0.8rem clamp(0.75rem, 2.5vw, 1.25rem) 1.1rem;
  border-top: 1px solid var(--border);
}

header { display: flex; flex-wrap: wrap; align-items: center; justify-content: space-between; gap: 0.5rem }
h2 { margin: 0; font-size: 1rem; overflow-wrap: anywhere }
p { margin: 0 }
textarea { min-height: var(--control-height) }

.flag { color: var(--bad) }

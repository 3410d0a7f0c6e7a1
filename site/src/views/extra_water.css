.extra {
  display: grid;
  gap: 0.5rem;
  padding: 0.8rem clamp(0.75rem, 2.5vw, 1.25rem) 1.1rem;
  border-top: 1px solid var(--border);
}

h2 { margin: 0; font-size: 1rem }
p { margin: 0 }

.entries { display: grid; grid-template-columns: 1fr 1fr auto; gap: 0.5rem; align-items: start }
.steps { display: flex; gap: 0.3rem; margin-top: 1.65rem }
.steps button { padding-inline: 0.7rem }

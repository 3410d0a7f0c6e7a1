.verdict {
  display: grid;
  gap: 0.8rem;
  padding: 1rem 1.25rem;
  background: var(--verdict);
  color: var(--on-verdict);
}

.waiting { --verdict: #39424b; --on-verdict: #fff; gap: 0.3rem }

h2 { display: flex; align-items: center; gap: 0.5rem; margin: 0; font-size: 1.55rem; color: inherit }
p { margin: 0 }

.findings { margin: 0.3rem 0 0; padding-left: 1.2rem }
.findings li { margin: 0; overflow-wrap: anywhere }
.findings li::marker { color: inherit }
.findings:has(li:only-child) { padding: 0; list-style: none }

.figures {
  display: grid;
  grid-template-columns: repeat(3, auto);
  gap: 1rem;
  margin: 0;
  padding-top: 0.7rem;
  border-top: 1px solid color-mix(in srgb, currentColor 35%, transparent);
}

dt { font-size: 0.8rem; color: inherit }

dd {
  margin: 0;
  font-size: clamp(1.35rem, 6vw, 1.9rem);
  font-weight: 700;
  line-height: 1.15;
  font-variant-numeric: tabular-nums;
}

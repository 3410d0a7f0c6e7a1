.sums { display: grid; grid-template-columns: repeat(auto-fit, minmax(min(17rem, 100%), 1fr)); gap: 1rem 2.5rem }

h3 { margin: 0 0 0.3rem; font-size: 0.95rem }
dl { display: block; margin: 0 }
dl div { display: flex; justify-content: space-between; gap: 1rem; padding: 0.15rem 0 }
dt { font-size: inherit; font-weight: inherit; color: inherit; overflow-wrap: anywhere }
dd { margin: 0; white-space: nowrap; font-variant-numeric: tabular-nums }

.result { margin-top: 0.2rem; font-weight: 700; border-top: 1.5px solid var(--steel) }

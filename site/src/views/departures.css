.departure { white-space: nowrap }
.departure.off { font-weight: 700; color: var(--bad) }
.tolerance { display: inline-flex; align-items: center; gap: 0.5rem; white-space: nowrap }

.gauge {
  --within: color-mix(in srgb, var(--good) 32%, transparent);
  position: relative;
  width: 6rem;
  height: 0.7rem;
  border-radius: 1rem;
  background:
    linear-gradient(var(--good), var(--good)) center / 1px 100% no-repeat,
    linear-gradient(var(--within), var(--within)) center / 50% 100% no-repeat,
    var(--border);
}

.needle {
  position: absolute;
  top: 50%;
  width: 0.7rem;
  height: 0.7rem;
  translate: -50% -50%;
  border-radius: 50%;
  background: var(--foreground);
  box-shadow: 0 0 0 1.5px var(--panel);
}

.needle.off { background: var(--bad) }

.ingredient { white-space: normal; overflow-wrap: anywhere }
.weights { display: none; white-space: normal; color: var(--muted-foreground) }

#departures { --background: var(--panel); container-type: inline-size }

@container (max-width: 36rem) {
  .weights { display: block }
  .gauge { width: 3.6rem }
  #departures :global(tr > :nth-child(2)), #departures :global(tr > :nth-child(3)) { display: none }
}

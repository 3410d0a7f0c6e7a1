.bucket {
  display: block;
  width: 100%;
  max-width: 34rem;
  margin: 0.4rem auto 0;
}

text { fill: var(--foreground); text-anchor: end; font-variant-numeric: tabular-nums }
.name { font-size: 14px; fill: var(--muted-foreground) }
.amount { font-size: 16px; font-weight: 700 }

.inside { fill: var(--hollow) }
.wall, .handle { fill: none; stroke: var(--steel); stroke-width: 4; stroke-linejoin: round }
.handle { stroke-width: 3; opacity: 0.45 }
.lip { fill: var(--steel) }

.layer, .spout { fill: var(--kind) }
.stream { fill: var(--kind); opacity: 0.3 }
.share:hover .stream { opacity: 0.65 }
.unknown { --kind: var(--caution) }
.unknown path { stroke: var(--caution); stroke-width: 3; stroke-dasharray: 5 4 }

.room { fill: var(--good); opacity: 0.22 }
.excess { fill: #d92d20; opacity: 0.8 }
.hatch { fill: var(--panel); opacity: 0.7 }
.limit path { stroke: var(--bad); stroke-width: 2; stroke-dasharray: 7 4 }
.left .amount { font-size: 19px }
.good { fill: var(--good) }
.bad { fill: var(--bad) }

.total rect { fill: var(--panel); opacity: 0.95 }
.total text { text-anchor: middle }
.total .amount { font-size: 19px }

.pebble { fill: #c9c4b9; stroke: #c9c4b9; stroke-width: 4; stroke-linejoin: round }
.pores { stroke: #2b6fb8; stroke-width: 3.5; stroke-linecap: round }
.thirst path { fill: none; stroke: #2b7fd4; stroke-width: 3; stroke-linecap: round }
.thirst text { font-size: 14px; text-anchor: start }

@media (prefers-reduced-motion: no-preference) {
  .layer, .stream, .spout { transition: y 0.15s, height 0.15s, d 0.15s, opacity 0.15s }
}

.aggregate { display: grid; gap: 0.45rem; padding-top: 0.7rem; border-top: 1px solid var(--border) }

header { display: flex; flex-wrap: wrap; align-items: baseline; gap: 0 0.6rem }
header .note { margin-left: auto }
h3 { margin: 0; font-size: 1rem; overflow-wrap: anywhere }

.bar, .water { display: flex }
.bar { height: 1.6rem; gap: 2px }
.water { flex: 1 }

/* The stone is far heavier than its water, so its part of the bar is drawn broken off. */
.bar .solid { width: 30%; clip-path: polygon(0 0, 100% 0, 100% 100%, 0 100%, 7px 75%, 0 50%, 7px 25%) }

.solid { background: #c9c4b9 }
.absorbed { background: radial-gradient(#2b6fb8 32%, #c9c4b9 38%) 0 0 / 6px 6px }
.free { background: var(--kind) }
.thirst { background: repeating-linear-gradient(135deg, #2b7fd4 0 1.5px, transparent 1.5px 6px) }

dl { display: grid; grid-template-columns: repeat(3, 1fr); gap: 0.5rem; margin: 0 }
dt { font-size: 0.8rem; font-weight: 400; color: var(--muted-foreground) }
dd { margin: 0; font-weight: 600; font-variant-numeric: tabular-nums }
dd small { font-weight: 400; white-space: nowrap }
i { display: inline-block; width: 12px; height: 12px; margin-right: 0.35rem; vertical-align: -1px }

.missing { padding: 0.5rem 0.75rem; border-radius: 4px; background: var(--caution-tint) }

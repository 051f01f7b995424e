.panel { --gap: 0.5rem }

.timeline { display: grid; grid-template-columns: fit-content(5rem) minmax(0, 1fr) 4.6rem; align-items: center; gap: 0.4rem 0.5rem }
.axis { display: flex; grid-column: 2; justify-content: space-between; font-size: 0.72rem }
.who { grid-column: 1 }
.ending { font-size: 0.78rem; line-height: 1.15 }

.track { width: 100%; height: 0.85rem; background: linear-gradient(var(--border) 0 0) center / 100% 2px no-repeat }
.riding { fill: var(--ink) }
.visiting { fill: var(--paint) }
.unplanned { fill: var(--accent) }
.stranded { fill: var(--destructive-fill) }

.tonight { display: grid; gap: 0.4rem; margin: 0; padding: 0; list-style: none }
.tonight li { display: flex; align-items: center; gap: 0.5rem }
.tonight :global(svg) { flex: none; box-sizing: content-box; padding: 0.3rem; border-radius: 7px; color: var(--ink); background: var(--tint) }

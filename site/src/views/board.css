.board { display: grid; grid-template-columns: minmax(0, 1fr) 21rem; align-items: start; gap: 1.25rem }

.days { display: grid; grid-auto-flow: column; grid-auto-columns: minmax(0, 1fr); gap: 0.5rem; border: 0; box-shadow: none; overflow: visible }

.days :global([role="tab"]) {
  display: grid;
  justify-items: center;
  gap: 0.1rem;
  height: auto;
  margin: 0;
  padding: 0.5rem 0.1rem;
  border: 1px solid var(--border);
  border-radius: 12px;
  color: var(--foreground);
  background: var(--card);
  white-space: normal;
}

.days :global([aria-selected="true"]) { border-color: var(--ring); box-shadow: 0 0 0 2px var(--ring) }
.day-name { font-size: 1rem; font-weight: 700 }
.date { color: var(--muted-foreground); font-weight: 400 }
.verdict { font-size: clamp(0.68rem, 2.6vw, 0.8rem); font-weight: 400 }
.verdict:not(.muted) { font-weight: 700 }

.outings { padding: 0 }
.outing > header { display: flex; flex-wrap: wrap; align-items: center; gap: 0.2rem 1rem; margin-bottom: 0.75rem }
.outing > header h2 { font-size: 1.25rem }
.outing > header span { display: inline-flex; align-items: center; gap: 0.3rem }
.outing > header .row { --gap: 0.25rem; margin-inline-start: auto }
.outing > p { margin: 0 }
.changed { display: flex; flex-wrap: wrap; align-items: center; gap: 0.4rem 1rem; margin-bottom: 0.75rem; padding: 0.5rem 0.75rem; border-radius: 10px; background: var(--selected) }
.changed p { flex: 1 1 14rem; margin: 0 }
.changed button { background: var(--card) }
.lanes { display: grid; grid-template-columns: repeat(auto-fit, minmax(min(20rem, 100%), 1fr)); gap: 0.75rem }

@media (max-width: 68rem) {
  .board { grid-template-columns: minmax(0, 1fr) }
  .days { gap: 0.3rem }
}

@media (max-width: 40rem) {
  .day-tools { flex-basis: 100% }
  .day-tools > :global(button) { flex: 1 1 auto }
}

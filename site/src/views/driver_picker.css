.add-car { display: flex; flex-wrap: wrap; align-items: center; gap: 0.4rem }
.add-car > p { flex-basis: 100%; margin: 0; font-size: 0.85rem }
.proposal { box-shadow: inset 0 0 0 1.5px var(--ring); background: var(--card); color: var(--primary-text); font-weight: 600 }
.note { margin-inline-start: auto; padding-inline-start: 1rem }

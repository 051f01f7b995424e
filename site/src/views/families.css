article { display: flex; flex-direction: column }
ul { flex: 1; margin: 0.5rem -0.4rem; padding: 0; list-style: none }
li { margin: 0 }
footer { display: flex; flex-wrap: wrap; gap: 0.3rem }

.member { display: flex; align-items: center; justify-content: start; gap: 0.65rem; width: 100%; padding: 0.3rem 0.4rem; border-radius: 8px; text-align: start; white-space: normal }
.member:hover { background: var(--secondary) }
.member small { display: block; white-space: pre-line }
.member :global(svg) { flex: none; box-sizing: content-box; padding: 0.4rem; border-radius: 8px; color: var(--ink); background: var(--tint) }

article, .row { --gap: 0.45rem }
h3 { margin: 0; font-size: 1.15rem }
article p { display: flex; align-items: center; gap: 0.5rem; margin: 0 }
.name { padding: 0.2rem 0.55rem; border-radius: 8px; color: var(--ink); background: var(--tint); font-weight: 600 }

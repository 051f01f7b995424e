.outages { display: grid; gap: 0.4rem; margin: 0; padding-block: 0.5rem; list-style: none }
.outages li { display: flex; align-items: center; gap: 0.25rem; margin: 0 }
.outages button { flex: none }
.out { flex: 1; font-weight: 600 }

.tally { max-width: 56rem; margin-inline: auto }
.panel { --background: var(--card) }
.total { display: inline-flex; flex-direction: row-reverse; align-items: center; gap: 0.5rem }
.total strong { min-width: 1.6rem }
.gauge { width: min(16rem, 30vw) }
.gauge span { display: block; height: 0.75rem; border-radius: 0.4rem; background: var(--paint) }

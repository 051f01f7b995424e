.day-toggles { display: grid; grid-template-columns: repeat(7, minmax(0, 1fr)); gap: 0.2rem }
.day-toggles button { min-width: 0; padding-inline: 0; font-size: 0.82rem }
.day-toggles [aria-pressed="true"] { color: var(--primary-foreground); background: var(--primary) }
.times { display: grid; grid-template-columns: repeat(2, minmax(0, 1fr)); gap: 0.75rem }

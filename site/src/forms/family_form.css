.swatch { width: 2rem; height: 2rem; min-height: 0; border-radius: 50%; background: var(--paint) }
.swatch[aria-pressed="true"] { box-shadow: 0 0 0 2px var(--card), 0 0 0 4px var(--foreground) }

.booster-choices { --gap: 0.5rem; padding-top: 0.6rem; border-top: 1px solid var(--border) }
.booster-select { width: auto }
p { margin: 0 }

.kid {
  display: inline-flex;
  align-items: center;
  justify-content: center;
  gap: 0.25rem;
  min-width: 3.5rem;
  min-height: 2.25rem;
  padding: 0.1rem 0.45rem;
  border: 1.5px solid var(--paint);
  border-radius: 9px;
  color: var(--ink);
  background: var(--tint);
  font-size: 0.875rem;
  font-weight: 600;
  line-height: 1.1;
}

.kid:hover { filter: brightness(0.96) }
.kid[aria-pressed="true"] { box-shadow: 0 0 0 3px var(--foreground) }
.kid.stuck { border-color: var(--destructive-fill); color: var(--destructive-foreground); background: var(--destructive-fill) }

.booster-mark { display: inline-flex; flex: none; font-size: 0.8em }
.lacks-booster { border: 2px dashed var(--warning-mark) }
.lacks-booster .booster-mark { padding: 0.2rem 0.3rem; border-radius: 6px; color: #3b2a00; background: var(--line) }
.lacks-booster .booster-mark::after { content: "?"; margin-inline-start: 0.1rem; align-self: center }

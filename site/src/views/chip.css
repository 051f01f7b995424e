.kid {
  position: relative;
  display: inline-flex;
  align-items: center;
  justify-content: center;
  gap: 0.25rem;
  min-width: 3.5rem;
  min-height: 2.25rem;
  padding: 0.1rem 0.45rem;
  border: 1.5px solid var(--paint);
  border-radius: 9px;
  color: var(--ink);
  background: var(--tint);
  font-size: 0.875rem;
  font-weight: 600;
  line-height: 1.1;
}

.kid:hover { filter: brightness(0.96) }
.kid[aria-pressed="true"] { box-shadow: 0 0 0 3px var(--foreground) }
.kid.stuck { border-color: var(--destructive-fill); color: var(--destructive-foreground); background: var(--destructive-fill) }

/* The mark sits on the corner, so that the name has the whole seat. */
.booster-mark {
  position: absolute;
  inset: -0.4rem -0.25rem auto auto;
  display: inline-flex;
  align-items: center;
  padding: 2px 3px;
  border-radius: 1rem;
  color: var(--tint);
  background: var(--ink);
  font-size: 0.68rem;
}

.lacks-booster { border: 2px dashed var(--warning-mark) }
.lacks-booster .booster-mark { padding-inline: 5px; color: #3b2a00; background: var(--line) }
.lacks-booster .booster-mark::after { content: "?"; margin-inline-start: 2px }

.kid {
  display: inline-flex;
  align-items: center;
  justify-content: center;
  gap: 0.25rem;
  min-width: 3.5rem;
  min-height: 2.25rem;
  padding: 0.1rem 0.45rem;
  border: 1.5px solid var(--paint);
  border-radius: 9px;
  color: var(--ink);
  background: var(--tint);
  font-size: 0.875rem;
  font-weight: 600;
  line-height: 1.1;
}

.kid:hover { filter: brightness(0.96) }
.kid[aria-pressed="true"] { box-shadow: 0 0 0 3px var(--foreground) }

.remove { margin-inline-end: auto; color: var(--destructive) }

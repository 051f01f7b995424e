.free-time { --gap: 0.5rem; padding: 0.5rem 0.75rem 0.75rem; border: 1px solid var(--border); border-radius: 12px }

.trails { grid-template-columns: repeat(auto-fill, minmax(min(18rem, 100%), 1fr)); align-items: start }

ol { margin: 1rem 0 0; padding: 0; list-style: none }
li { position: relative; margin: 0; padding: 0 0 0.8rem 1.6rem }
li:last-child { padding-bottom: 0 }
li button { display: block; text-align: start; white-space: normal }
li button:hover { text-decoration: underline }
small { display: block }

/* Each stop is a ring, with a line down to the next. */
li::before, li:not(:last-child)::after { content: ""; position: absolute }
li::before { inset: 0.2rem auto auto 0; box-sizing: border-box; width: 15px; height: 15px; border: 3px solid var(--paint); border-radius: 50% }
li::after { inset: calc(0.2rem + 14px) auto -0.25rem 6px; width: 3px; background: var(--paint) }

.broken { color: var(--warning); font-weight: 600 }
.broken small { font-weight: 400 }
.broken::before { border-color: var(--warning-mark); border-radius: 3px; background: var(--line); rotate: 45deg }

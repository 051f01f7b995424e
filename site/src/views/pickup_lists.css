select { width: auto }
h4 { margin: 0.8rem 0 0.3rem; font-size: 0.78rem; letter-spacing: 0.04em; text-transform: uppercase }
ul { display: grid; gap: 0.3rem; margin: 0; padding-inline-start: 1.1rem }
li:has(small) .entry { font-weight: 600 }
small { display: block; font-size: 0.82rem }
p { margin-top: 0.8rem }

@media screen and (min-width: 40rem) {
  /* A shadow along the bottom shows while there's more to scroll to. */
  .sheet {
    max-height: 28rem;
    margin: 0 -1rem -1rem;
    padding: 0 1rem 1rem;
    overflow-y: auto;
    background:
      linear-gradient(transparent, var(--card) 40%) bottom / 100% 3rem no-repeat local,
      linear-gradient(transparent, rgb(0 0 0 / 0.2)) bottom / 100% 1.2rem no-repeat;
  }
}

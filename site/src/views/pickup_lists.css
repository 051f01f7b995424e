select { width: auto }
h4 { margin: 0.8rem 0 0.3rem; font-size: 0.78rem; letter-spacing: 0.04em; text-transform: uppercase }
ul { display: grid; gap: 0.3rem; margin: 0; padding-inline-start: 1.1rem }
small { display: block; font-size: 0.82rem }
p { margin-top: 0.8rem }

@media screen and (min-width: 40rem) {
  .sheet { max-height: 26rem; overflow-y: auto }
}

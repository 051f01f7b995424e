@import "stet/look";

/* The colors are a road's: the green of its signs and the yellow of its lines. */
@palette { color: #14684a; gray: warm }

:root {
  --radius: 10px;
  --paper: light-dark(#f6f2e9, #161514);
  --road: light-dark(#efede8, #22211f);
  --sign: #14573f;
  --line: #f6c445;
}

body { background: var(--paper) }

/* A family's class sets its hue, and the shades follow from that. */
.family-0 { --hue: 255 }
.family-1 { --hue: 155 }
.family-2 { --hue: 55 }
.family-3 { --hue: 305 }
.family-4 { --hue: 205 }
.family-5 { --hue: 100 }
.family-6 { --hue: 345 }
.family-7 { --hue: 280 }

[class*="family-"] {
  --tint: light-dark(oklch(0.93 0.06 var(--hue)), oklch(0.36 0.07 var(--hue)));
  --paint: light-dark(oklch(0.7 0.13 var(--hue)), oklch(0.6 0.12 var(--hue)));
  --ink: light-dark(oklch(0.34 0.08 var(--hue)), oklch(0.93 0.05 var(--hue)));
}

.page { --margin: max(1rem, (100vw - 84rem) / 2) }
.page > main { padding: 1.25rem var(--margin) 9rem }

.masthead {
  display: flex;
  flex-wrap: wrap;
  align-items: center;
  gap: 0.5rem 1rem;
  padding: 0.75rem var(--margin) 1.1rem;
  color: white;
  background:
    repeating-linear-gradient(90deg, var(--line) 0 28px, transparent 28px 48px) 0 calc(100% - 4px) / 100% 3px no-repeat,
    var(--sign);
}

.masthead h1 { display: flex; align-items: center; gap: 0.75rem; margin: 0; font-size: 1.3rem }

.tools { display: flex; gap: 0.15rem; margin-inline-start: auto }
.tools > button { color: white }
.tools > button:is(:hover, [aria-expanded="true"]) { background: rgb(255 255 255 / 0.16) }

/* The bottom of the window is for the child who's picked. */
.toasts { --toasts-inset: 4.5rem 1rem auto auto }

.logo {
  display: grid;
  place-items: center;
  width: 1.9rem;
  height: 1.9rem;
  margin-inline-start: 0.3rem;
  border-radius: 6px;
  color: #222;
  background: var(--line);
  font-size: 1rem;
  rotate: 45deg;
}

.logo svg { rotate: -45deg }

.panel {
  padding: 1rem;
  border: 1px solid var(--border);
  border-radius: 14px;
  background: var(--card);
  overflow-wrap: anywhere;
}

.panel h2 { margin: 0; font-size: 1.1rem }

@media (max-width: 40rem) {
  .page { --margin: 0.6rem }
  .panel { padding: 0.7rem }
}

@import "stet/look";

/* The colors are a road's: the green of its signs and the yellow of its lines. */
@palette { color: #14684a; gray: warm }

:root {
  --radius: 10px;
  --paper: light-dark(#f6f2e9, #161514);
  --road: light-dark(#efede8, #22211f);
  --sign: #14573f;
  --line: #f6c445;
}

html, body { background: var(--paper) }

/* A family's class sets its hue, and the shades follow from that. */
.family-0 { --hue: 255 }
.family-1 { --hue: 155 }
.family-2 { --hue: 55 }
.family-3 { --hue: 305 }
.family-4 { --hue: 205 }
.family-5 { --hue: 100 }
.family-6 { --hue: 345 }
.family-7 { --hue: 280 }

[class*="family-"] {
  --tint: light-dark(oklch(0.93 0.06 var(--hue)), oklch(0.36 0.07 var(--hue)));
  --paint: light-dark(oklch(0.7 0.13 var(--hue)), oklch(0.6 0.12 var(--hue)));
  --ink: light-dark(oklch(0.34 0.08 var(--hue)), oklch(0.93 0.05 var(--hue)));
}

.page { --margin: max(1rem, (100vw - 84rem) / 2) }
.page > main { padding: 1.25rem var(--margin) 9rem }

.masthead {
  display: flex;
  flex-wrap: wrap;
  align-items: center;
  gap: 0.5rem 1rem;
  padding: 0.75rem var(--margin) 1.1rem;
  color: white;
  background:
    repeating-linear-gradient(90deg, var(--line) 0 28px, transparent 28px 48px) 0 calc(100% - 4px) / 100% 3px no-repeat,
    var(--sign);
}

.masthead h1 { display: flex; align-items: center; gap: 0.75rem; margin: 0; font-size: 1.3rem }

.screens { gap: 0.15rem; border: 0; box-shadow: none }

.screens [role="tab"] {
  display: flex;
  align-items: center;
  gap: 0.4rem;
  height: auto;
  margin: 0;
  padding: 0.4rem 0.75rem;
  border: 0;
  border-radius: 9px;
  color: white;
  box-shadow: none;
}

.screens [role="tab"]:hover { background: rgb(255 255 255 / 0.16) }
.screens [role="tab"][aria-selected="true"] { color: var(--sign); background: white }
.masthead :is([role="tab"], .tools > button):focus-visible { outline: 2px solid var(--line); outline-offset: -2px }

/* On a narrow screen, the tabs get a row of their own. */
@media (max-width: 76rem) {
  .screens { order: 1; flex-basis: 100% }
}

.tools { display: flex; gap: 0.15rem; margin-inline-start: auto }
.tools > button { color: white }
.tools > button:is(:hover, [aria-expanded="true"]) { background: rgb(255 255 255 / 0.16) }

/* The bottom of the window is for the child who's picked. */
.toasts { --toasts-inset: 4.5rem 1rem auto auto }

.logo {
  display: grid;
  place-items: center;
  width: 1.9rem;
  height: 1.9rem;
  margin-inline-start: 0.3rem;
  border-radius: 6px;
  color: #222;
  background: var(--line);
  font-size: 1rem;
  rotate: 45deg;
}

.logo svg { rotate: -45deg }

.panel {
  padding: 1rem;
  border: 1px solid var(--border);
  border-radius: 14px;
  background: var(--card);
  overflow-wrap: anywhere;
}

.panel h2 { margin: 0; font-size: 1.1rem }

.screen-title { display: flex; flex-wrap: wrap; align-items: center; justify-content: space-between; gap: 0.75rem }
.screen-title h2 { margin: 0; font-size: 1.4rem }
.screen-title p { margin: 0; color: var(--muted-foreground) }

.cards { display: grid; grid-template-columns: repeat(auto-fill, minmax(min(22rem, 100%), 1fr)); gap: 1rem }

.panel.family-card { padding: 0 1rem 1rem; overflow: clip; break-inside: avoid }

.family-card > header {
  display: flex;
  align-items: center;
  justify-content: space-between;
  gap: 0.5rem;
  margin-inline: -1rem;
  padding: 0.65rem 1rem;
  color: var(--ink);
  background: var(--tint);
}

.family-card > header h3 { margin: 0; font-size: 1.1rem }
.family-card > header button { flex: none; background: var(--card) }

@media (max-width: 40rem) {
  .page { --margin: 0.6rem }
  .panel { padding: 0.7rem }
  .masthead { column-gap: 0 }
  .masthead h1 { gap: 0.55rem; font-size: 1.05rem }
  .logo { width: 1.5rem; height: 1.5rem; font-size: 0.8rem }
  .tools { gap: 0 }
  .screens { gap: 0 }
  .screens [role="tab"] { flex: 1; flex-direction: column; gap: 0.1rem; padding-inline: 0.2rem; font-size: 0.72rem }
  .screens svg { width: 1.1rem; height: 1.1rem }
}

@media print {
  .masthead, .screen-title, .family-card button { display: none }
}

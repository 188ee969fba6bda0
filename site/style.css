@import "stet/look";

/* The blue is the bowl's. Mother's words are in the purple ink of Vietnamese school notebooks. */
@palette { color: #27519c; gray: warm }

:root {
  /* Each of these fonts has all of Vietnamese's stacked accents. */
  --font-heading: ui-serif, Cambria, "Noto Serif", "Liberation Serif", "Times New Roman", serif;
  --font-size: 15px;
  --radius: 0.5rem;
  --background: light-dark(#f6f0e4, #1b1916);
  --paper: light-dark(#fffdf8, #262320);
  --edge: light-dark(#e2d7c2, #3f3a33);
  --ruling: light-dark(#dbe5f3, #353a45);
  --margin-line: light-dark(#dd8f85, #8a4a43);
  --ink: light-dark(#56308f, #cdb5f5);
  --little: light-dark(#1c6796, #7cc0ea);
  --right: light-dark(#2c7042, #83cf9b);
  --much: light-dark(#a35410, #f0ad6a);
  --dispute: light-dark(#ac2d22, #f5978c);
  --dispute-wash: light-dark(#fcefe9, #352321);
}

body { background: var(--background) }
main.flow { max-width: 70rem }
h1 { font-size: clamp(2rem, 5vw, 2.75rem); line-height: 1.2; font-weight: 600 }
h2 { font-family: var(--font-heading); font-size: 1.45rem; line-height: 1.3; font-weight: 600 }
h3 { font-size: 1.15rem }
h1, h2, h3, p, q, .hers { overflow-wrap: anywhere }
.shell > header { background: var(--paper) }
.brand { font-family: var(--font-heading); font-size: 1.2rem }
.brand svg { width: 2.2rem; height: 2.2rem }

.paper {
  --background: var(--paper);
  background: var(--paper);
  border: 1px solid var(--edge);
  border-radius: var(--radius);
  box-shadow: 0 1px 2px #3a2a1012, 0 6px 16px -10px #3a2a1040;
  padding: clamp(0.9rem, 2.5vw, 1.4rem);
}

form.paper { max-width: none }

/* Her spaces and line breaks are part of her wording. */
.hers {
  font-family: var(--font-heading);
  font-style: italic;
  font-size: 1.2rem;
  color: var(--ink);
  white-space: pre-wrap;
}

.figure { font-variant-numeric: tabular-nums; font-weight: 600; white-space: nowrap }
.eyebrow { font-size: 0.75rem; letter-spacing: 0.07em; text-transform: uppercase; color: var(--muted-foreground) }
.pair { display: grid; grid-template-columns: repeat(2, minmax(0, 1fr)); gap: 1rem }
.bare { list-style: none; padding: 0; margin-bottom: 0 }

.tiles { display: grid; grid-template-columns: repeat(auto-fill, minmax(min(19rem, 100%), 1fr)); gap: 1.25rem }
.tile { position: relative; display: flex; flex-direction: column; gap: 0.6rem; margin: 0; transition: translate 0.15s }
.tile:hover { translate: 0 -2px; border-color: var(--primary) }
.tile h2 a { color: inherit; text-decoration: none }
.tile h2 a::after { content: ""; position: absolute; inset: 0 }

/* Anything with a verdict or a state of progress passes its color on as --tone. */
[data-tone] { --tone: var(--muted-foreground) }
[data-tone=weighed], [data-tone=narrowing] { --tone: var(--primary-text) }
[data-tone=too_little] { --tone: var(--little) }
[data-tone=right], [data-tone=close] { --tone: var(--right) }
[data-tone=too_much] { --tone: var(--much) }
[data-tone=disputed] { --tone: var(--dispute) }

.tag {
  color: var(--tone);
  background: color-mix(in srgb, var(--tone) 11%, transparent);
  border-radius: 1rem;
  padding: 0.1rem 0.55rem;
  font-size: 0.8rem;
  font-weight: 600;
  white-space: nowrap;
}

/* On a tablet, the top bar has room for the links' words but not their icons. */
@media (48rem < width < 62rem) {
  .shell nav svg { display: none }
}

@media (width <= 48rem) {
  nav a { position: relative }
  nav .count { position: absolute; top: 0; left: calc(50% + 0.8rem); padding: 0 0.4rem }
}

@media print {
  .actions, .slip button, .lessons { display: none }
  .paper { box-shadow: none; print-color-adjust: exact }
  .line, .attempt, .disagreement { break-inside: avoid }
}

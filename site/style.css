@import "stet/look";

@palette { color: #14688c; gray: warm }

:root {
  --radius: 10px;
  --font-heading: Charter, "Bitstream Charter", "Noto Serif", Georgia, "Liberation Serif", serif;

  --paper: light-dark(#f7f2e8, #171512);
  --sheet: light-dark(#fffdf8, #211e1a);
  --safe: light-dark(#1d6b3f, #6fd39a);
  --thin: light-dark(#8a5300, #f2bb5c);
  --flooded: light-dark(#b02a1c, #ff9383);

  --sky: light-dark(#eef4f3, #1a2428);
  --water: light-dark(#2a93cc, #2f86b8);
  --water-deep: light-dark(#12608a, #8fd0f5);
  --earth: light-dark(#a07d55, #5d4730);
  --earth-deep: light-dark(#6b4d33, #382a1c);
  --earth-edge: light-dark(#4d3621, #8d6f4d);
  --brick: light-dark(#bd7657, #8f573f);
  --bag-light: light-dark(#f6e3ad, #dcc78f);
  --bag-dark: light-dark(#d29c45, #b07f33);
  --recorded: light-dark(#333d42, #4b585e);
  --recorded-edge: #b9c2c4;
  --bag-edge: light-dark(#86642c, #8a6c3a);
}

html, body { background: var(--paper) }

/* Nastaliq is tall, and its letters have to stay joined. */
:root:lang(ur) { --font-sans: "Noto Nastaliq Urdu", "Jameel Noori Nastaleeq", system-ui, sans-serif; --font-heading: var(--font-sans) }
:root:lang(ur) :is(h1, h2, h3) { letter-spacing: 0; line-height: 1.8 }
:root:lang(ur) :is(p, li, label) { line-height: 1.9 }

h2 { margin: 0; font-size: 1.25rem }

[data-outcome="safe"] { --outcome: var(--safe) }
[data-outcome="thin"], [data-outcome="too_tall"], [data-outcome="in_doubt"] { --outcome: var(--thin) }
[data-outcome="flooded"] { --outcome: var(--flooded) }

.panel {
  display: grid;
  gap: 0.75rem;
  align-content: start;
  grid-template-columns: minmax(0, 1fr);
  padding: 1.1rem 1.25rem;
  border: 1px solid var(--border);
  border-radius: 14px;
  background: var(--sheet);
}

.panel > header {
  display: flex;
  flex-wrap: wrap;
  gap: 0.5rem 1rem;
  align-items: center;
  justify-content: space-between;
}

.panel p { margin: 0 }

.hint { color: var(--muted-foreground); font-size: 0.85rem; line-height: 1.45 }

.fields {
  display: grid;
  gap: 0.6rem;
  align-items: start;
  grid-template-columns: repeat(3, minmax(0, 1fr));
}

.fields label { font-size: 0.85rem }
.fields .two-wide { grid-column: span 2 }
.fields .hint { align-self: center }

.segmented { flex-wrap: wrap; justify-self: start; height: auto }

/* The drawings share these. */
svg .bags {
  fill: color-mix(in srgb, var(--bag-dark) var(--depth), var(--bag-light));
  stroke: var(--bag-edge);
}

svg .recorded { fill: var(--recorded); stroke: var(--recorded-edge) }
svg .recorded.begun { fill: url(#begun); stroke: var(--recorded) }

svg .sky { fill: var(--sky) }
svg .water { fill: var(--water); opacity: 0.5 }
svg .waterline { stroke: var(--water); stroke-width: 2 }
svg .earth { fill: url(#soil) }
svg .topsoil { stop-color: var(--earth) }
svg .subsoil { stop-color: var(--earth-deep) }
svg .surface { fill: none; stroke: var(--earth-edge); stroke-width: 2.5; stroke-linejoin: round }

@media (max-width: 40rem) {
  .panel { padding: 0.9rem }
}

/* On paper it's a work sheet: the same figures, without the controls. */
@media print {
  html, body { background: none }
  .toolbar, button:not([aria-pressed]), input[type="range"] { display: none !important }
  .panel { break-inside: avoid }
  * { print-color-adjust: exact }
}

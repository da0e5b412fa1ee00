@import "stet/look";

@palette { color: #14688c; gray: warm }

:root {
  --radius: 10px;
  --font-heading: Charter, "Bitstream Charter", "Noto Serif", Georgia, "Liberation Serif", serif;

  --paper: light-dark(#f7f2e8, #171512);
  --sheet: light-dark(#fffdf8, #211e1a);
  --safe: light-dark(#1d6b3f, #6fd39a);
  --thin: light-dark(#8a5300, #f2bb5c);
  --flooded: light-dark(#b02a1c, #ff9383);
}

body { background: var(--paper) }

h2 { margin: 0; font-size: 1.25rem }

[data-outcome="safe"] { --outcome: var(--safe) }
[data-outcome="thin"] { --outcome: var(--thin) }
[data-outcome="flooded"] { --outcome: var(--flooded) }

.panel {
  display: grid;
  gap: 0.75rem;
  align-content: start;
  grid-template-columns: minmax(0, 1fr);
  padding: 1.1rem 1.25rem;
  border: 1px solid var(--border);
  border-radius: 14px;
  background: var(--sheet);
}

.panel > header {
  display: flex;
  flex-wrap: wrap;
  gap: 0.5rem 1rem;
  align-items: center;
  justify-content: space-between;
}

.panel p { margin: 0 }

.hint { color: var(--muted-foreground); font-size: 0.85rem; line-height: 1.45 }

.fields {
  display: grid;
  gap: 0.6rem;
  align-items: start;
  grid-template-columns: repeat(3, minmax(0, 1fr));
}

.fields label { font-size: 0.85rem }

@media (max-width: 40rem) {
  .panel { padding: 0.9rem }
}

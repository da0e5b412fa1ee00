/* Only the middle scrolls, so the time and the buttons are always in reach. */
.record-form[open] {
  display: grid;
  gap: 0;
  grid-template: minmax(0, 1fr) auto / minmax(0, 1fr);
  width: 34rem;
  height: min(46rem, 100dvh - 2rem);
  padding: 0;
  overflow: hidden;
}

.scrolling { display: grid; gap: 1rem; align-content: start; grid-template-columns: minmax(0, 1fr); margin: 0; padding: 1rem; overflow-y: auto }

section { display: grid; gap: 0.5rem; grid-template-columns: minmax(0, 1fr) }
h3, p { margin: 0 }
h3 { font-size: 1rem }
button, select, .input { min-height: 2.75rem }
input:not([type="checkbox"]) { min-width: 0; width: 100% }

.segmented { justify-self: stretch }
.segmented button { flex: 1 }

.choices { display: grid; gap: 0.25rem; grid-template-columns: repeat(auto-fill, minmax(4.75rem, 1fr)) }

.choices label {
  display: flex;
  gap: 0.35rem;
  align-items: center;
  min-height: 2.75rem;
  padding-inline: 0.4rem;
  border: 1px solid var(--border);
  border-radius: var(--radius);
  white-space: nowrap;
}

ul { margin: 0; padding: 0; list-style: none }
li { margin: 0; border-block-start: 1px solid var(--border) }

.stretch { display: flex; gap: 0.75rem; align-items: center; width: 100%; height: auto; text-align: start; white-space: normal }
.stretch b { flex: none; min-width: 2.5rem }
.stretch :global(svg) { flex: none }
.summary { flex: 1 }

.widths { display: grid; gap: 0.5rem; grid-template-columns: repeat(auto-fill, minmax(4.5rem, 1fr)); padding-block-end: 0.6rem }
.widths label { font-size: 0.8rem; white-space: nowrap }
.widths input { min-height: 2.75rem }

.refusal { color: var(--flooded) }
small.refusal { display: block; padding-block-end: 0.4rem; font-size: 0.85rem }

footer {
  display: grid;
  gap: 0.5rem;
  align-items: center;
  grid-template-columns: minmax(0, 1fr) auto auto;
  margin: 0;
  padding: 0.75rem 1rem;
  border-block-start: 1px solid var(--border);
}

.hours { display: grid; gap: 0.75rem; align-items: center; grid-template-columns: minmax(0, 1fr) 9rem }
.hours .input { grid-area: 1 / 2 }
.hours, footer .refusal { grid-column: 1 / -1 }
.laid { font-weight: 600 }

@media (max-width: 40rem) {
  .record-form[open] { width: 100%; max-width: none; height: 100dvh; max-height: none; margin: 0; border-radius: 0 }
}

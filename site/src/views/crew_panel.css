.pace { font-weight: 600 }

.jobs { display: grid; gap: 0.75rem; grid-template-columns: repeat(auto-fit, minmax(12.5rem, 1fr)) }

.job {
  display: flex;
  flex-direction: column;
  gap: 0.5rem;
  padding: 0.8rem;
  border: 1px solid var(--border);
  border-radius: var(--radius);
}

.job.slowest {
  border-color: color-mix(in srgb, var(--thin) 45%, transparent);
  background: color-mix(in srgb, var(--bag-light) 14%, transparent);
}

h3 { display: flex; align-items: center; justify-content: space-between; min-height: 1.5rem; margin: 0; font-size: 1rem }

.stepper { display: grid; gap: 0.4rem; align-items: start; grid-template-columns: auto minmax(0, 1fr) auto }
.stepper :global(input) { font-weight: 700; text-align: center }

.figures { display: flex; flex: 1; flex-wrap: wrap; align-content: start; min-height: 1.5rem; color: var(--primary-text) }
.figures span { display: flex; justify-content: center; width: 1rem }
.figures :global(svg) { flex: none; width: 1.5rem; height: 1.5rem }
.figures .waiting { color: var(--muted-foreground); opacity: 0.45 }

label { font-size: 0.85rem }

.bar { display: flex; height: 0.55rem; overflow: hidden; border-radius: 1rem; background: var(--muted) }
.bar i { transition: width 0.25s }
.used { background: var(--primary) }
.spare { background: repeating-linear-gradient(135deg, var(--primary) 0 2px, transparent 2px 5px); opacity: 0.45 }

.output { font-size: 0.85rem }

.best { display: flex; flex-wrap: wrap; gap: 0.5rem 1rem; align-items: center }
.best p { flex: 1 1 18rem; font-weight: 500 }

@media print {
  .stepper { display: block }
}

@media (max-width: 30rem) {
  .job { display: grid; gap: 0.4rem 0.75rem; align-items: center; grid-template-columns: minmax(0, 1fr) 9.5rem }
  h3 { flex-wrap: wrap; gap: 0 0.4rem; justify-content: start }
  .figures, label { grid-column: span 2 }
  label { display: grid; gap: 0.2rem 0.75rem; align-items: center; grid-template-columns: minmax(0, 1fr) 9.5rem }
  label :global(.input) { grid-area: 1 / 2 }
  label :global(.refusal) { grid-column: span 2 }
  .output { font-size: 0.78rem }
}

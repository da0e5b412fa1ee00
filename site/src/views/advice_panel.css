ul { display: grid; gap: 0.4rem; margin: 0; padding: 0; list-style: none }
ul:empty { display: none }

li {
  display: flex;
  gap: 0.65rem;
  align-items: center;
  margin: 0;
  padding: 0.55rem 0.7rem;
  border-radius: var(--radius);
  background: color-mix(in srgb, var(--primary) 8%, transparent);
}

li span { flex: 1 }
li > :global(svg) { flex: none; width: 1.25rem; height: 1.25rem; color: var(--primary-text) }

.urgent { background: color-mix(in srgb, var(--flooded) 10%, transparent) }
.urgent > :global(svg) { color: var(--flooded) }

.supply { --tone: var(--safe); display: grid; gap: 0.2rem; grid-template-columns: 1fr auto; font-size: 0.9rem }
.supply.short { --tone: var(--flooded) }
.supply b { color: var(--tone); font-weight: 600 }

.track { grid-column: span 2; height: 0.5rem; overflow: hidden; border-radius: 1rem; background: var(--muted) }
.track i { display: block; height: 100%; background: var(--tone); transition: width 0.25s }

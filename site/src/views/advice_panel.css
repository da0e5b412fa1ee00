ul { display: grid; gap: 0.4rem; margin: 0; padding: 0; list-style: none }
ul:empty { display: none }

li {
  display: flex;
  gap: 0.65rem;
  align-items: center;
  margin: 0;
  padding: 0.55rem 0.7rem;
  border-radius: var(--radius);
  background: color-mix(in srgb, var(--primary) 8%, transparent);
}

li span { flex: 1 }
li > :global(svg) { flex: none; width: 1.25rem; height: 1.25rem; color: var(--primary-text) }

.urgent { background: color-mix(in srgb, var(--flooded) 10%, transparent) }
.urgent > :global(svg) { color: var(--flooded) }

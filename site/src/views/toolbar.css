.toolbar { display: flex; flex-wrap: wrap; gap: 0.15rem; align-items: center }

.example-notice {
  display: flex;
  gap: 0.4rem;
  align-items: center;
  margin: 0;
  color: var(--primary-text);
  font-size: 0.85rem;
}

.example-notice :global(svg) { flex: none }

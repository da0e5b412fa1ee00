.replay {
  display: grid;
  flex: 0 1 34rem;
  gap: 0.25rem 0.75rem;
  align-items: center;
  grid-template-columns: 9rem minmax(0, 1fr) 13.5rem;
}

input { width: 100%; min-width: 0 }

.moment { font-size: 0.85rem; font-variant-numeric: tabular-nums; text-align: end; white-space: nowrap }

@media (max-width: 40rem) {
  .replay { grid-template-columns: 9rem minmax(0, 1fr) }
  .moment { grid-column: span 2 }
}

input { min-width: 0; width: 100%; font-variant-numeric: tabular-nums }

.refusal { display: block; color: var(--flooded); font-size: 0.78rem; white-space: normal }

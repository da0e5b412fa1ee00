input { min-width: 0; width: 100%; font-variant-numeric: tabular-nums }

.refusal, .request { display: block; font-size: 0.78rem; white-space: normal }
.refusal { color: var(--flooded) }
.request { color: var(--thin) }

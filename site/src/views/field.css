/* A field keeps room for its longest number in any font. If need be, the unit goes under it. */
.input { flex-wrap: wrap; gap: 0; height: auto }

input {
  min-width: calc(var(--characters) * 1ch + 0.4rem);
  width: 0;
  padding-inline: 0.2rem;
  font-variant-numeric: tabular-nums;
}

.input span { margin-inline: auto 0.1rem; font-size: 0.75rem; line-height: 1.2 }

.refusal, .request { display: block; font-size: 0.78rem; white-space: normal }
.refusal { color: var(--flooded) }
.request { color: var(--thin) }

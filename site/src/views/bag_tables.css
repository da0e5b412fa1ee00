/* A column is styled by the `cell_class` that bag_tables.stet gives it. */
.counts { border: 0; background: none; font-variant-numeric: tabular-nums }
.counts :global(:is(th, td)) { height: auto; padding: 0.35rem var(--gutter); background: none }
.counts :global(th) { white-space: normal; vertical-align: bottom }

/* Each row begins with its name, and ends with the number of sacks to hand out. */
.counts :global(td:is(:first-child, :last-child)) { font-weight: 600 }

/* Centered, the bags across can't be misread as part of the time beside them. */
.counts :global(:is(th, td).across) { text-align: center }

/* A table has just one of these three. */
.roomy { --gutter: 0.5rem }
.close { --gutter: 0.3rem }
.tight { --gutter: 0.2rem }
.tight :global(:is(th, td)) { font-size: 0.8rem }

/* With many columns, the cells may wrap at any width. */
.crowded :global(td) { white-space: normal }
.crowded :global(td.wrap) { min-width: 4.5rem }

.total {
  display: flex;
  justify-content: space-between;
  padding: 0.45rem 0.5rem;
  border-radius: 6px;
  background: color-mix(in srgb, var(--bag-light) 30%, transparent);
  font-weight: 600;
}

@media (max-width: 40rem) {
  .roomy { --gutter: 0.2rem }
  .counts:not(.tight) :global(:is(th, td)) { font-size: 0.78rem }

  /* The cells wrap, since a table that scrolled would hide part of each count. */
  .counts :global(td:not(:first-child)) { white-space: normal }
  .counts :global(td.wrap) { min-width: 4.5rem }

  /* A crowded row folds into two or three lines, in which every figure has its label above it. The
     cells' rule names both classes, so that it outranks the sizes and the centering above. */
  .crowded :global(:is(table, tbody)) { display: block }
  .crowded :global(thead) { display: none }
  .crowded :global(tr) { display: grid; grid-template-columns: var(--slots); padding-block: 0.3rem; border-block-end: 1px solid var(--border) }
  .counts.crowded :global(td) { padding-block: 0.15rem; border: 0; font-size: 0.9rem; text-align: start }
  .crowded :global(td::before) { content: attr(data-label); display: block; color: var(--muted-foreground); font-size: 0.72rem; font-weight: 400 }

  .slots-three { --slots: 1.3fr 1.3fr 0.7fr }
  .slots-four { --slots: 1fr 1.2fr 0.8fr 1fr }
  .slots-four_wide_first { --slots: 1.6fr 0.8fr 0.8fr 1fr }

  /* A cell takes the next slot, except these. They fill the middle of a line, fill the rest of one,
     and begin in a line's second slot. */
  .crowded :global(td.place) { grid-column: 2 / -2 }
  .crowded :global(td.to-add) { grid-column: 2 / -1 }
  .crowded :global(td.laid) { grid-column: 2 }
}

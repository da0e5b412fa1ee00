.counts { border: 0; background: none; font-variant-numeric: tabular-nums }
.counts :global(:is(th, td)) { height: auto; padding: 0.35rem 0.5rem; background: none }
.counts :global(th) { white-space: normal; vertical-align: bottom }
.counts :global(td:is(:first-child, :last-child)) { font-weight: 600 }

.total {
  display: flex;
  justify-content: space-between;
  padding: 0.45rem 0.5rem;
  border-radius: 6px;
  background: color-mix(in srgb, var(--bag-light) 30%, transparent);
  font-weight: 600;
}

/* Centered, the bags across can't be misread as part of the time beside them. */
.by-course .counts :global(:is(th, td):nth-child(4)) { text-align: center }

@media (max-width: 40rem) {
  /* The cells wrap, since a table that scrolled would hide part of each count. */
  .counts :global(:is(th, td)) { padding-inline: 0.2rem; font-size: 0.78rem; white-space: normal }
  .counts :global(td:first-child) { white-space: nowrap }
  .counts :global(td.wrap) { min-width: 4.5rem }
}

/* A record and spares bring more columns, so their cells may wrap at any width. */
.folded .counts :global(:is(th, td)) { padding-inline: 0.3rem; white-space: normal }
.folded .counts :global(td.wrap) { min-width: 4.5rem }
.with-spares .counts :global(:is(th, td)) { padding-inline: 0.2rem; font-size: 0.8rem }

/* On a phone, each row takes two or three lines, in which every figure has its label above it. */
@media (max-width: 40rem) {
  .folded .counts :global(:is(table, tbody)) { display: block }
  .folded .counts :global(thead) { display: none }
  .folded .counts :global(tr) { display: grid; grid-template-columns: 1.3fr 1.3fr 0.7fr; padding-block: 0.3rem; border-block-end: 1px solid var(--border) }
  .panel.folded .counts :global(td:nth-child(n)) { padding-block: 0.15rem; border: 0; font-size: 0.9rem; text-align: start }
  .with-record .counts :global(td:nth-child(5)) { grid-column: span 2 }
  .folded .counts :global(td::before) { content: attr(data-label); display: block; color: var(--muted-foreground); font-size: 0.72rem; font-weight: 400 }

  /* A fourth column keeps the spares on the same line as the bags that they're for. */
  .folded.with-spares .counts :global(tr) { grid-template-columns: 1fr 1.2fr 0.8fr 1fr }
  .with-record.with-spares .counts :global(tr) { grid-template-columns: 1.6fr 0.8fr 0.8fr 1fr }
  .by-stretch.folded .counts :global(td:nth-child(5)) { grid-column: 2 }
  .by-course.with-spares .counts :global(td:nth-child(2)) { grid-column: span 2 }
  .with-record.with-spares .counts :global(td:nth-child(5)) { grid-column: span 3 }
}

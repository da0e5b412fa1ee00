.pegs { border: 0; background: none }
.pegs :global(:is(th, td)) { height: auto; padding: 0.15rem 0.25rem; border: 0; background: none }
.pegs :global(td) { vertical-align: top }
.pegs :global(th:is(:nth-child(2), :nth-child(3))) { width: 32% }

.letter {
  display: grid;
  place-items: center;
  width: 1.6rem;
  height: 1.6rem;
  margin-block-start: 0.2rem;
  border-radius: 50%;
  background: var(--earth-deep);
  color: white;
  font-size: 0.8rem;
}

/* On a phone the table reaches into the panel's padding, to make room for the numbers. */
@media (max-width: 30rem) {
  .pegs { margin-inline: -0.6rem; padding-inline: 0 }
  .pegs :global(:is(th, td)) { padding-inline: 0.12rem }
  .pegs :global(th) { font-size: 0.75rem; white-space: normal }
  .pegs :global(th + th) { padding-inline-start: 0.5rem }
}

.peg-buttons { display: flex; margin-block-start: 0.15rem }

.end-fields { display: grid; gap: 0.4rem }

.wall-top :global(.input) { grid-area: 1 / 2 }

/* A note goes under the whole row, and doesn't push the field aside. */
.wall-top :global(small) { grid-column: span 2; contain: inline-size }

.wall-top {
  display: grid;
  grid-template-columns: auto 7rem;
  gap: 0.25rem 0.75rem;
  align-items: center;
  justify-content: start;
  padding-inline-start: 1.6rem;
}

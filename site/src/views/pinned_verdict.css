/* It starts out hidden behind the verdict, and sticks to the top of the window once that has gone. */
.pinned {
  position: sticky;
  top: 0.5rem;
  display: flex;
  gap: 0.6rem;
  align-items: baseline;
  width: fit-content;
  max-width: calc(100% - 1.5rem);
  margin: 1.5rem auto 0;
  padding: 0.35rem 1.1rem;
  border-radius: 2rem;
  background: var(--outcome);
  box-shadow: 0 2px 12px rgb(0 0 0 / 25%);
  color: var(--sheet);
}

b { font-size: 1.15rem; white-space: nowrap }

.page {
  max-width: 90rem;
  margin-inline: auto;
  padding: 1.25rem clamp(0.6rem, 2vw, 1.75rem) 3rem;
}

/* Nothing is green while a number stands refused, not even the bars of time and sand to spare. */
.has-refusal { --safe: var(--thin) }

.masthead {
  display: flex;
  flex-wrap: wrap;
  gap: 0.4rem 1.5rem;
  align-items: center;
  justify-content: space-between;
  margin-block-end: 1.1rem;
}

h1 { margin: 0; font-size: clamp(1.5rem, 3vw, 2rem) }
hgroup p { margin: 0; color: var(--muted-foreground) }

main, .answer, .entries, .helpers, .tables {
  display: grid;
  gap: 1rem;
  align-content: start;
  grid-template-columns: minmax(0, 1fr);
}

main { position: relative }

.over-everything { position: absolute; z-index: 5; inset: 0; pointer-events: none }

.pair { display: grid; gap: 1rem; grid-template-columns: repeat(auto-fit, minmax(min(19rem, 100%), 1fr)) }

@media screen and (min-width: 66rem) {
  main {
    grid-template-columns: 24rem minmax(0, 1fr);
    grid-template-rows: auto 1fr auto;
    grid-template-areas: "entries answer" "entries helpers" "tables tables";
  }

  .over-everything { inset-inline-start: 25rem }
  .answer { grid-area: answer }
  .entries { grid-area: entries }
  .helpers { grid-area: helpers }
  .tables { grid-area: tables; grid-template-columns: minmax(0, 2fr) minmax(0, 3fr) }
}

@media print {
  .entries { order: 1 }
  .over-everything { display: none }
}

/* Three choices share the first row, and the two that have a field share the second. */
.priorities { display: grid; grid-template-columns: repeat(6, minmax(0, 1fr)); gap: 0.6rem; min-width: 0; margin: 0; padding: 0; border: 0 }
legend { margin-bottom: 0.5rem; font: 600 1.2rem var(--font-heading) }

.choice { display: flex; flex-direction: column; grid-column: span 2; border: 1px solid var(--border); border-radius: 14px; background: var(--card) }
.choice:has(.limit) { grid-column: span 3 }
.choice:hover { border-color: var(--input) }
.choice:has(:checked) { border-color: var(--ring); box-shadow: 0 0 0 1px var(--ring) }

/* The last row is there before it has a length and a cost, so that typing doesn't move the field. */
.option {
  display: grid;
  grid-template: auto 1fr minmax(1.3rem, auto) / auto 1fr;
  gap: 0.15rem 0.5rem;
  align-items: center;
  width: auto;
  padding: 0.7rem 0.9rem;
  cursor: pointer;
}

.option:only-child { flex: 1 }
.option input { grid-area: 1 / 1; margin: 0 }
.option strong { grid-area: 1 / 2 }
.option > :is(small, span) { grid-column: 1 / -1; align-self: start }
.outcome { display: flex; flex-wrap: wrap; column-gap: 0.75rem; justify-content: space-between; font-size: 0.85rem; font-weight: 600; line-height: 1.3rem }

.limit { display: flex; gap: 0.5rem; align-items: center; justify-content: space-between; padding: 0 0.9rem 0.7rem; font-size: 0.85rem }
.limit :global(input) { flex: none; width: 9.5rem; min-width: 0 }
.choice :global(.problem) { padding: 0 0.9rem 0.7rem }

@media (max-width: 40rem) {
  .choice, .choice:has(.limit) { grid-column: 1 / -1 }
}

/* These would only fit on one line for some births, which would move the slider as it's dragged. */
@media (40rem < width < 84rem) {
  .option:only-child .outcome { flex-direction: column }
}

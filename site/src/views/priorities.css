.priorities { display: grid; grid-template-columns: repeat(3, 1fr); gap: 0.6rem; margin: 0; padding: 0; border: 0 }
legend { margin-bottom: 0.5rem; font: 600 1.2rem var(--font-heading) }

label {
  display: grid;
  grid-template: auto 1fr auto / auto 1fr;
  gap: 0.15rem 0.5rem;
  align-items: center;
  width: auto;
  padding: 0.7rem 0.9rem;
  border: 1px solid var(--border);
  border-radius: 14px;
  background: var(--card);
  cursor: pointer;
}

label:hover { border-color: var(--input) }
label:has(:checked) { border-color: var(--ring); box-shadow: 0 0 0 1px var(--ring) }
input { grid-area: 1 / 1; margin: 0 }
strong { grid-area: 1 / 2 }
small, .outcome { grid-column: 1 / -1; align-self: start }
.outcome { display: flex; flex-wrap: wrap; column-gap: 0.75rem; justify-content: space-between; font-size: 0.85rem; font-weight: 600 }

@media (max-width: 40rem) {
  .priorities { grid-template-columns: 1fr }
}

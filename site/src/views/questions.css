.questions { display: grid; gap: 1.25rem; align-self: start; max-width: none }

fieldset { display: grid; grid-template-columns: 1fr 1fr; gap: 0.7rem; align-content: start; min-width: 0; margin: 0; padding: 0; border: 0 }
legend { margin-bottom: 0.5rem; font: 600 1.2rem var(--font-heading) }
label, #working-days { font-size: 0.85rem; font-weight: 500 }
input, select { width: 100%; min-width: 0 }
.field { display: grid; gap: 0.35rem; align-content: start }
.whole-row { grid-column: 1 / -1 }
.field :global(.problem) { color: var(--destructive) }

.example-note { grid-column: 1 / -1; margin: 0; padding: 0.6rem 0.8rem; border-radius: var(--radius); background: var(--selected); font-size: 0.85rem }

/* Each working day is a checkbox that's drawn as a tile. */
.weekdays { display: grid; grid-template-columns: repeat(7, 1fr); gap: 3px }

.weekdays label {
  position: relative;
  display: block;
  padding: 0.5rem 0;
  border: 1px solid var(--input);
  border-radius: 8px;
  font-size: 0.75rem;
  text-align: center;
}

.weekdays input { position: absolute; inset: 0; height: 100%; margin: 0; opacity: 0; cursor: pointer }
.weekdays label:has(:checked) { border-color: var(--primary); background: var(--primary); color: var(--primary-foreground) }
.weekdays label:has(:focus-visible) { outline: 2px solid var(--ring); outline-offset: 2px }

@media (44rem <= width < 64rem) {
  .questions { grid-template-columns: 1fr 1fr; column-gap: 2rem }
  .to-plan { align-self: end }
}

@media (width >= 64rem) {
  .questions { position: sticky; top: 1rem; max-height: calc(100dvh - 2rem); overflow-y: auto }
  .to-plan { display: none }
}

@media (forced-colors: active) {
  .weekdays label:has(:checked) { forced-color-adjust: none; border-color: Highlight; background: Highlight; color: HighlightText }
  .weekdays label:has(:focus-visible) { outline-color: CanvasText }
}

@media print {
  .questions { display: none }
}

.timeline { --titles: 7rem; position: relative; display: grid; gap: 5px; padding-block: 1.5rem 1.6rem; font-size: 0.8rem }

.guides { position: absolute; inset: 0 0 0 var(--titles); pointer-events: none }
.month { position: absolute; inset-block: 0 1.6rem; padding-left: 0.3em; border-left: 1px solid var(--border); color: var(--muted-foreground) }
.birth { position: absolute; z-index: 1; inset-block: 1.25rem 0.5rem; margin-left: -1px; border-left: 2px solid var(--foreground) }

.birth b {
  position: absolute;
  bottom: -0.5rem;
  padding: 0.05em 0.7em;
  border-radius: 1em;
  background: var(--foreground);
  color: var(--card);
  white-space: nowrap;
  translate: -50%;
}

.lane { display: grid; grid-template-columns: var(--titles) 1fr; align-items: center }
.title { font-weight: 600; line-height: 1.05 }
.track { position: relative; height: 1.6rem; line-height: 1.6rem }
.nothing { position: absolute; top: 0.25rem; left: 50%; translate: -50%; line-height: 1.1rem; padding-inline: 0.4em; background: var(--card); color: var(--muted-foreground); font-style: italic }

.bar, .column { position: absolute; inset-block: 0; color: var(--on-kind); font-weight: 600; text-align: center; white-space: nowrap; container-type: inline-size }
.bar { min-width: 3px; border-radius: 6px; background: var(--kind) }
.outline { position: absolute; inset-block: 0; border: 1.5px dashed var(--kind); border-radius: 6px }

.pay-lane { margin-top: 1.1rem }
.normal { position: absolute; right: 0; bottom: 100%; background: var(--card); color: var(--muted-foreground); font-size: 0.9em; margin-bottom: 1px; line-height: 1.4 }
.pay-lane .track { height: 4.5rem; border-top: 1px dashed var(--input); border-bottom: 1px solid var(--input) }
.column { display: flex; flex-direction: column-reverse }
.column span { position: absolute; inset: auto 0 0 }
.column .unpaid { color: var(--muted-foreground) }
.share { margin-right: 1px; background: var(--kind) }

/* A label that doesn't fit is left to the tooltip. */
@container (width < 6.5rem) {
  .bar span { display: none }
}

@container (width < 2.3rem) {
  .column span { display: none }
}

@media (max-width: 40rem) {
  .timeline { --titles: 3.9rem; font-size: 0.7rem }
}

/* High contrast keeps only the system's colors, and puts a patch behind any text that it adjusts. */
@media (forced-colors: active) {
  .bar, .share { background: Highlight }
  .share + .share { border-bottom: 1px solid Canvas }
  .bar, .column span:not(.unpaid) { forced-color-adjust: none; color: HighlightText }
  .bar:focus-visible { outline-color: CanvasText }
}

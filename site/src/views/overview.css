/* The layout goes by the window and not by the text, so the slider below stays put while it's dragged. */
.overview { display: grid; gap: 0.25rem 1.5rem; align-items: center; scroll-margin-top: 1rem }
hgroup { display: contents }
p { grid-column: 1 / -1; margin: 0 }
h2 { font-size: clamp(2rem, 4vw, 2.75rem); line-height: 1.1 }
strong { color: var(--foreground); white-space: nowrap }

.figures { display: grid; grid-template-columns: repeat(4, auto); gap: 0.5rem 1.75rem; margin: 0.5rem 0 0 }
dt { color: var(--muted-foreground); font-size: 0.8rem }
dd { margin: 0; font: 600 1.4rem/1.3 var(--font-heading) }

/* This has room for the most that it can say. */
.fit { --lines: 2; align-items: center; box-sizing: content-box; min-height: calc(var(--lines) * 1lh); margin-top: 0.5rem; padding-block: 0.5rem }

@media (max-width: 40rem) {
  .fit { --lines: 3 }
  .figures { grid-template-columns: 1fr 1fr }
}

@media (width >= 84rem) {
  .overview { grid-template-columns: 1fr auto }
  .fit { --lines: 1 }
  .figures { grid-area: 1 / 2; margin: 0 }
}

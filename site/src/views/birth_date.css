.birth-control { display: grid; grid-template-columns: 12rem 1fr auto auto; gap: 0.5rem 1rem; align-items: center }
h3 { font-size: 1.2rem }
output { color: var(--primary-text); font-weight: 600 }
.birth-control :global(input) { width: 100%; min-width: 0 }

/* A scroll closes a tooltip, so the timeline's bars come into view before the keyboard gets to them. */
.birth-control :global(:is(input, button)) { scroll-margin-bottom: 22rem }

.changes { display: grid; gap: 0.5rem }
.changes:not(:has(p)) { position: absolute }
p { margin: 0 }
.link { flex: none; margin-left: auto; color: inherit; font-weight: 600; text-decoration: underline }

@media (max-width: 44rem) {
  .birth-control { grid-template-columns: 1fr auto }
  .birth-control > div, [type="range"] { grid-column: 1 / -1 }
}

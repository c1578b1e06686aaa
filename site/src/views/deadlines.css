.deadlines { margin: 0; padding: 0 }
.deadline { display: grid; grid-template-columns: auto 1fr auto 6rem; gap: 0.3rem 0.9rem; align-items: center; margin: 0; padding-block: 0.75rem }
.deadline + .deadline { border-top: 1px solid var(--border) }
.deadline:has(:checked) :is(label, strong) { color: var(--muted-foreground); text-decoration: line-through }
label { font-weight: 600; cursor: pointer }
small { color: var(--muted-foreground) }
.changed { display: block; color: var(--destructive); font-weight: 500 }
.urgency { text-align: end }

@media (max-width: 40rem) {
  .deadline { grid-template-columns: auto 1fr auto }
  .what { grid-column: 2 / -1 }
  strong { grid-column: 2 }
}

.sequence { margin: 0; padding: 0; list-style: none; counter-reset: stage }

.stage {
  display: grid;
  grid-template-columns: 1.75rem 13rem 1fr auto;
  gap: 0.4rem 1rem;
  margin: 0;
  padding-block: 0.9rem;
  counter-increment: stage;
}

.stage + .stage { border-top: 1px solid var(--border) }

.stage::before {
  content: counter(stage);
  height: 1.75rem;
  border-radius: 50%;
  background: var(--secondary);
  font: 600 0.9rem/1.75rem var(--font-heading);
  text-align: center;
}

.stage > div { display: grid; gap: 0.2rem; align-content: start }
small { color: var(--muted-foreground) }
.pay { text-align: end }

.partner-leave { margin-top: 0.5rem; padding: 0.9rem; border: 1px solid var(--border); border-radius: 12px }
h3 { margin: 0 0 0.25rem; font-size: 1.05rem }
.partner-leave p { margin: 0 }

@media (max-width: 40rem) {
  .stage { grid-template-columns: 1.75rem 1fr auto; column-gap: 0.75rem }
  .what { grid-area: 2 / 2 / auto / -1 }
}

dl { display: grid; grid-template-columns: auto 1fr; gap: 0.15rem 0.75rem; margin: auto 0 0; font-size: 0.8rem }
dt, dd { margin: 0; font-size: inherit }
dt { color: var(--muted-foreground) }
h3 { margin-block: 1.5rem 0.5rem; font-size: 1.2rem }
.principles { display: grid; gap: 0.4rem; max-width: 46rem; margin: 0; padding-left: 1.25rem }

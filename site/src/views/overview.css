.overview { display: flex; flex-wrap: wrap; gap: 1rem 2.5rem; align-items: end; justify-content: space-between }
h2 { font-size: clamp(2rem, 4vw, 2.75rem); line-height: 1.1 }
strong { color: var(--foreground); white-space: nowrap }

.figures { display: flex; flex-wrap: wrap; gap: 0.5rem 1.75rem; margin: 0 }
dt { color: var(--muted-foreground); font-size: 0.8rem }
dd { margin: 0; font: 600 1.4rem/1.3 var(--font-heading) }

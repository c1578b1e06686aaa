header { display: flex; gap: 0.5rem; align-items: center; justify-content: space-between }
.usage { display: grid; gap: 0.3rem; margin-top: auto; color: var(--muted-foreground) }
.gauge { overflow: hidden; height: 0.5rem; border-radius: 0.25rem; background: var(--accent) }
.gauge div { height: 100%; background: var(--kind) }

@media (forced-colors: active) {
  .gauge { outline: 1px solid }
  .gauge div { background: Highlight }
}

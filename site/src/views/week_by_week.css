.days { display: flex; gap: 2px }
.day { position: relative; display: grid; overflow: hidden; width: 1.6rem; height: 1.6rem; border-radius: 5px; color: var(--muted-foreground) }
.day.at-work { box-shadow: inset 0 0 0 1px var(--input); color: var(--foreground) }
.day:has(i) { color: var(--on-kind) }
.day i { background: var(--kind) }
.day b { position: absolute; inset: 0; display: grid; place-items: center; font-size: 0.7rem; font-weight: 500 }

.pay { white-space: nowrap }
.pay small { display: inline-block; width: 2.5rem; color: var(--muted-foreground) }

@media (forced-colors: active) {
  .day.at-work { border: 1px solid }
  .day i { background: Highlight }
  .day:has(i) b { forced-color-adjust: none; color: HighlightText }
}

@import "stet/look";

@palette { color: #1d6f68; gray: warm }

:root {
  --radius: 10px;
  --font-heading: "Iowan Old Style", "Palatino Linotype", Charter, "Liberation Serif", serif;
  --paper: light-dark(#faf6ef, #171614);
  --on-kind: #14110d;
}

html, body { background: var(--paper); print-color-adjust: exact }
h1, h2, h3 { font-family: var(--font-heading); letter-spacing: -0.01em }

/* Each kind of leave has one color, wherever it's drawn. */
.kind-prenatal { --kind: light-dark(#b596e0, #b093dd) }
.kind-recovery { --kind: light-dark(#ee8f9d, #ea8b9a) }
.kind-disability { --kind: light-dark(#eeb04f, #edb057) }
.kind-bonding { --kind: light-dark(#4dbcaf, #49bcb0) }
.kind-family { --kind: light-dark(#84a9ec, #81a5e8) }
.kind-vacation { --kind: light-dark(#a7c957, #a6c95b) }
.kind-other { --kind: light-dark(#cfc6b8, #a59c8f) }
.kind-tags { display: flex; flex-wrap: wrap; gap: 0.3rem }

.page {
  display: grid;
  grid-template-columns: minmax(0, 1fr);
  gap: 1.5rem 2rem;
  max-width: 88rem;
  margin-inline: auto;
  padding: 1.5rem clamp(0.75rem, 2.5vw, 2rem);
}

@media screen and (width >= 64rem) {
  .page { grid-template-columns: 21rem minmax(0, 1fr) }
}

/* All of the plan is dimmed, but not the warning, or the fields that may need fixing. */
.out-of-date > :not(.needs-fixing, .priorities, .birth-sheet),
.out-of-date .outcome,
.out-of-date .birth-sheet > :not(.needs-fixing, .birth-control, .problem) { opacity: 0.55 }

.results { display: grid; grid-template-columns: minmax(0, 1fr); gap: 1.25rem; align-content: start }
.sheet { padding: clamp(0.9rem, 2vw, 1.4rem); border: 1px solid var(--border); border-radius: 16px; background: var(--card) }

.masthead { display: flex; flex-wrap: wrap; grid-column: 1 / -1; gap: 0.9rem; align-items: center }
.masthead hgroup { flex: 1 1 16rem }
.masthead h1 { font-size: 1.6rem }
.masthead p { margin: 0 }

.logo {
  display: grid;
  flex: none;
  place-items: center;
  width: 3rem;
  height: 3rem;
  border-radius: 50%;
  background: var(--primary);
  color: var(--primary-foreground);
}

.logo svg { width: 1.75rem; height: 1.75rem }
.small-print { grid-column: -2 / -1; color: var(--muted-foreground); font-size: 0.8rem; text-align: center }

.details [role="tablist"] { flex-wrap: wrap; row-gap: 0 }
.details [role="tabpanel"] { margin: 0; padding: 0.75rem 0 0 }
.lead { margin: 0.25rem 0 1rem; color: var(--muted-foreground) }

.tiles { display: grid; grid-template-columns: repeat(auto-fill, minmax(min(16rem, 100%), 1fr)); gap: 0.75rem; margin: 0; padding: 0 }
.tiles > li { display: flex; flex-direction: column; gap: 0.6rem; margin: 0; padding: 0.9rem; border: 1px solid var(--border); border-radius: 12px }
.tiles p { margin: 0 }

/* A table's first column holds a number, but shows words, so it isn't aligned as numbers are. */
.details :is(th, td):first-child { text-align: start; white-space: nowrap }
.details th:first-child button { flex-direction: row }
.details td button { white-space: nowrap }
.details td .kind-tags { padding-block: 0.2rem }
.details th { background: var(--card) }
.details tr { --row-background: var(--card) }
.details tr:has(.chosen) { --row-background: var(--selected) }

@media (forced-colors: active) {
  .details tr:has(.chosen) { outline: 2px solid Highlight; outline-offset: -2px }
}

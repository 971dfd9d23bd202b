@import "stet/look";

@palette { color: #0f766e }

:root {
  --radius: 0.6rem;
  --gap-mark: light-dark(#c8431f, #ff9470);
}

html, body { background: var(--sidebar) }
:is(.panel, .top) :is(h1, h2, h3, p) { margin: 0 }

/* A status has the same colors in the meter, the map and every badge. */
.is-covered { --fill: light-dark(#15806f, #3cc3a9); --ink: light-dark(#fff, #04241e); --edge: var(--fill) }
.is-fragile { --fill: light-dark(#b4e5d9, #1d564c); --ink: light-dark(#0b4a40, #c4f1e6); --edge: var(--fill) }
.is-invited { --fill: light-dark(#ebe6ff, #322a5c); --ink: light-dark(#5335b8, #cdc1ff); --edge: light-dark(#8b73e6, #9785ec) }
.is-open { --fill: light-dark(#fff0ea, #3b221b); --ink: light-dark(#ad3514, #ffb199); --edge: light-dark(#ee8a6c, #c9674a) }

.badge:is(.is-covered, .is-fragile, .is-invited, .is-open) { background: var(--fill); color: var(--ink) }

.panel {
  display: grid;
  grid-template-columns: minmax(0, 1fr);
  align-content: start;
  gap: 1rem;
  min-width: 0;
  padding: 1.25rem;
  border: 1px solid var(--border);
  border-radius: 0.9rem;
  background: var(--card);
}

.panel h2 { font-size: 1.05rem }
.panel hgroup p { font-size: 0.875rem }

@media (max-width: 40rem) {
  .panel { padding: 0.9rem }
}

/* A list of people, each with an avatar, a name, a line of small print and some buttons. */
.people { margin: 0; padding: 0; list-style: none }
.people > li {
  display: grid;
  grid-template-columns: auto minmax(0, 1fr) auto auto;
  align-items: center;
  margin: 0 -0.5rem;
  padding: 0.5rem;
  border-radius: var(--radius);
}
.people > li:hover { background: var(--muted) }
.people > li > :first-child { grid-row: span 2; margin-inline-end: 0.7rem }
.people > li > button { margin-inline-start: 0.25rem }
.people > li > small { grid-area: 2 / 2 / auto / -1; color: var(--muted-foreground); font-size: 0.8rem }
.who { display: flex; flex-wrap: wrap; align-items: center; gap: 0.1rem 0.5rem }
.name { font-weight: 600; text-align: start; overflow-wrap: anywhere }
button.name:hover { text-decoration: underline }

dialog.modal[open] { display: grid; grid-template-columns: minmax(0, 1fr); gap: 1rem; width: min(34rem, 100vw - 1.5rem) }
.modal > *, .modal :is(h2, p) { margin: 0 }
.modal > header { display: flex; align-items: center; justify-content: space-between; gap: 1rem; overflow-wrap: anywhere }
.modal h3 { margin: 0 0 0.4rem; color: var(--muted-foreground); font-size: 0.85rem; font-weight: 600 }

.chips { display: flex; flex-wrap: wrap; gap: 0.35rem }
.chips > button { max-width: 100%; white-space: normal }

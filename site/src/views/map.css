.scroller { overflow-x: auto; padding: 0 4px 4px 0 }

.map { width: auto; margin-inline: auto; border: 0; border-collapse: collapse; font-size: 0.8rem }
.map :is(tr, th, td) { height: auto; padding: 1px; border: 0; background: none }
.map th { color: var(--muted-foreground); font-weight: 450; white-space: nowrap }
.map th span { display: block; max-inline-size: 8rem; overflow: hidden; text-overflow: ellipsis }
.map .first { padding-inline-start: 0.6rem }
.map tbody tr:first-child > * { padding-top: 0.6rem }

.map th[scope="col"] { padding-top: 0.4rem; vertical-align: bottom }
.map th[scope="col"] span { margin: 0 auto; writing-mode: vertical-rl; rotate: 180deg }
.map th[scope="row"] { position: sticky; left: 0; z-index: 1; padding-inline: 0.5rem 0.2rem; background: var(--card); text-align: end }
.map th.lit, .map tr:hover th[scope="row"] { color: var(--foreground); text-shadow: 0 0 0.6px currentColor }

/* A category's name takes the room that its traits give it, and never stretches them. */
.map .category span {
  max-inline-size: none;
  contain: inline-size;
  border-block-end: 2px solid var(--border);
  color: var(--foreground);
  font-weight: 600;
  text-align: center;
}
.map tbody .category { position: relative; min-width: 1.4rem }
.map tbody .category span {
  position: absolute;
  inset: 0.6rem 0 0;
  writing-mode: vertical-rl;
  rotate: 180deg;
}

.square {
  display: grid;
  place-items: center;
  width: clamp(1.5rem, 4.4vw - 1.85rem, 1.95rem);
  height: 1.4rem;
  min-height: 0;
  padding: 0;
  border: 1px solid var(--edge);
  border-radius: 5px;
  background: var(--fill);
  color: var(--ink);
  font-size: 0.75rem;
  font-weight: 600;
  line-height: 1;
  transition: background 0.4s, border-color 0.4s, opacity 0.15s, scale 0.15s;
}
.square :global(svg) { width: 0.85rem; height: 0.85rem }
.is-impossible {
  --edge: transparent;
  --fill: repeating-linear-gradient(135deg, var(--accent) 0 2px, transparent 2px 5px);
}

button.square:hover, .square.lit { scale: 1.12; box-shadow: 0 0 0 1.5px var(--foreground) }
.spotlight .square:not(.lit) { opacity: 0.22 }

.legend { display: flex; flex-wrap: wrap; gap: 0.5rem 1.1rem; margin: 0; padding: 0 }
.legend li { display: flex; align-items: center; gap: 0.4rem; margin: 0; color: var(--muted-foreground); font-size: 0.8rem }
.legend .square { width: 1.25rem; height: 1.25rem }

@media (pointer: coarse) {
  .map .square { width: 1.9rem; height: 1.9rem }
}

@media (prefers-reduced-motion: reduce) {
  .square { transition: none }
}

.summary { display: grid; grid-template-columns: var(--two-columns); gap: 1rem }
.panel { gap: 0.6rem; padding-block: 0.9rem }

.headline { color: var(--muted-foreground) }
.headline strong { margin-inline-end: 0.4rem; font-size: 1.45rem; letter-spacing: -0.02em }
.headline strong:not(.danger) { color: var(--foreground) }

.meter { display: flex; gap: 3px; height: 0.85rem }
.meter span {
  border: 1px solid var(--edge, var(--input));
  border-radius: 4px;
  background: var(--fill);
  transition: flex-grow 0.4s, background 0.4s;
}
.seats { gap: 2px }
.seats span { flex: 1; border-radius: 3px }
.seats .over { border-color: var(--destructive); background: var(--destructive) }

.parts { display: flex; flex-wrap: wrap; gap: 0.2rem 1.25rem; margin: 0; padding: 0; list-style: none }
.parts li { margin: 0; color: var(--muted-foreground); font-size: 0.85rem }
.parts b { color: var(--foreground) }
.parts li::before {
  content: "";
  display: inline-block;
  width: 0.65rem;
  height: 0.65rem;
  margin-inline-end: 0.4rem;
  border: 1px solid var(--edge);
  border-radius: 3px;
  background: var(--fill);
}

@media (max-width: 40rem) {
  .repeated { display: none }
  #confirmed strong { display: block }
}

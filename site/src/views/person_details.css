.segmented { display: flex; flex-wrap: wrap; width: 100% }
.segmented button { flex: 1 1 auto }
.stack { --gap: 0.6rem }
#pin .muted { flex: 1 }

.facts {
  display: grid;
  grid-template-columns: repeat(auto-fill, minmax(8rem, 1fr));
  gap: 0.75rem 1rem;
  margin: 0;
  padding: 0.9rem;
  border-radius: var(--radius);
  background: var(--muted);
}
.facts div { display: block }
.facts dt { color: var(--muted-foreground); font-size: 0.8rem; font-weight: 400 }
.facts dd { margin: 0; font-weight: 500; overflow-wrap: anywhere; white-space: pre-line }
.whole { grid-column: 1 / -1 }

.struck { color: var(--muted-foreground); text-decoration: line-through }

@media (max-width: 40rem) {
  .segmented button { padding-inline: 0.25rem; font-size: 0.75rem }
}

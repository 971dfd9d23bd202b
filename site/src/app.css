.app {
  --margin: max(1.25rem, (100% - 84rem) / 2);
  --two-columns: minmax(0, 1fr) 28rem;
}

.top {
  display: flex;
  flex-wrap: wrap;
  align-items: center;
  gap: 0.5rem 2rem;
  padding: 0.6rem var(--margin);
  border-bottom: 1px solid var(--border);
  background: var(--card);
}

h1 { display: flex; align-items: center; gap: 0.6rem; font-size: 1.1rem }
main { display: grid; grid-template-columns: minmax(0, 1fr); gap: 1rem; padding: 1rem var(--margin) 3rem }
.screen { display: grid; grid-template-columns: minmax(0, 1fr); gap: 0.75rem; margin: 0; padding: 0 }

.top :global([role="tablist"]) { align-self: stretch; margin-block: -0.6rem; border: 0; box-shadow: none }
.top :global([role="tab"]) { height: auto; min-height: 2.75rem }

@media (max-width: 52rem) {
  .top :global([role="tablist"]) { order: 1; width: 100%; margin-top: -0.4rem }
}

@media (max-width: 68rem) {
  .app { --two-columns: minmax(0, 1fr) }
}

@media (max-width: 40rem) {
  .app { --margin: 0.75rem }
  .top { column-gap: 0.5rem }
}

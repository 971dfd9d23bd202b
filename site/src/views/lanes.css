.filters { display: grid; grid-template-columns: repeat(auto-fit, minmax(14rem, 1fr)); max-width: 41rem; align-items: start; gap: 0.75rem }

.lanes { position: relative; display: grid; grid-template-columns: repeat(4, minmax(16.5rem, 1fr)); gap: 0.75rem; overflow-x: auto }
.lane {
  display: flex;
  flex-direction: column;
  height: max(28rem, 100dvh - 17.5rem);
  border-top: 3px solid var(--stripe, var(--input));
  border-radius: 0.75rem;
  background: light-dark(var(--secondary), var(--background));
}
#lane-invited { --stripe: #8b73e6 }
#lane-active { --stripe: #1f9e88 }
#lane-quiet { --stripe: var(--warning-mark) }

header { display: flex; align-items: center; gap: 0.5rem; padding: 0.5rem 0.5rem 0.25rem 0.85rem }
header h2 { margin: 0; font-size: 0.95rem }
.count { margin-inline-end: auto; color: var(--muted-foreground) }
.vacant { margin: 1.5rem 0 0; color: var(--muted-foreground); text-align: center }

.cards { display: flex; flex: 1; flex-direction: column; gap: 0.5rem; margin: 0; padding: 0.25rem 0.5rem 0.5rem; overflow-y: auto }
.cards > :global(li) {
  flex: none;
  align-items: start;
  gap: 0.15rem;
  padding: 0.45rem 0.55rem 0.65rem 0.2rem;
  border: 1px solid var(--border);
  border-radius: var(--radius);
  background: light-dark(var(--card), var(--popover));
}
.cards > :global(li:has(.suggested)) { border-color: var(--ring) }

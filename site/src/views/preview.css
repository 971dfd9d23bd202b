#preview { display: grid; gap: 0.25rem; max-height: 16rem; overflow-y: auto; padding: 0.75rem 0.9rem; border-radius: var(--radius); background: var(--muted) }

textarea { max-height: 10rem; font-family: ui-monospace, monospace; font-size: 0.8rem }
.list li > div { flex: 1; min-width: 0 }
.list small { overflow: hidden; text-overflow: ellipsis; white-space: nowrap }
.list select { flex: none; width: 10rem }
#preview { display: grid; gap: 0.25rem; max-height: 16rem; overflow-y: auto; padding: 0.75rem 0.9rem; border-radius: var(--radius); background: var(--muted) }

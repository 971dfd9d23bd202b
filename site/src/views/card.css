.person { display: grid; flex: 1; gap: 0.35rem; min-width: 0 }
header { display: flex; align-items: center; justify-content: space-between; gap: 0.5rem }

.traits { display: flex; flex-wrap: wrap; gap: 0.25rem; margin: 0; padding: 0; list-style: none }
.traits li { margin: 0; padding: 0.05rem 0.4rem; border-radius: 4px; background: var(--secondary); font-size: 0.75rem; overflow-wrap: anywhere }

footer { display: flex; flex-wrap: wrap; align-items: center; gap: 0.3rem; margin-top: 0.15rem }
footer:empty { display: none }
footer small { margin-inline-start: auto; color: var(--muted-foreground); font-size: 0.75rem }

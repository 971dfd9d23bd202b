.panel { gap: 0.75rem; outline: 0 }
header { display: flex; align-items: center; justify-content: space-between; gap: 1rem }
.verdict { padding: 0.65rem 0.8rem; border-radius: var(--radius); background: var(--selected); font-size: 0.875rem }

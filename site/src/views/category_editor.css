.panel { gap: 0.15rem; padding: 0.75rem }
.line { display: flex; flex-direction: row; align-items: center; gap: 0.5rem }
.line > * { margin: 0 }
.line input { flex: 1; min-width: 0 }
.line small { color: var(--muted-foreground); white-space: nowrap }
form.line { margin-top: 0.5rem }
.earlier { padding: 0 0.7rem 0.6rem; line-height: 1.1; color: var(--muted-foreground); font-size: 0.8rem; overflow-wrap: anywhere }
.several { margin: 0; padding: 0.15rem 0.7rem 0.5rem; color: var(--muted-foreground); font-size: 0.85rem }
.title { font-weight: 600 }

/* A name looks like plain text until someone goes to change it. */
div.line input:not(:hover, :focus) { border-color: transparent; background: none; box-shadow: none }

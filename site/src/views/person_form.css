.fields { display: grid; grid-template-columns: repeat(auto-fill, minmax(12rem, 1fr)); gap: 0.9rem }
.fields > :global(label) { margin: 0 }
.ticks { grid-column: 1 / -1; display: flex; flex-flow: row wrap; gap: 0.4rem 1.1rem; min-width: 0; margin: 0 }
.ticks label { margin: 0; overflow-wrap: anywhere }

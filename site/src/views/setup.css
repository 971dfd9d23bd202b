.setup { display: grid; grid-template-columns: var(--two-columns); align-items: start; gap: 1rem }
.categories { display: grid; grid-template-columns: repeat(auto-fill, minmax(16rem, 1fr)); gap: 1rem }
.limits { display: grid; gap: 1rem }
.limits input { width: 7rem }
.new { border: 1px dashed var(--input); background: none }
.hint { grid-column: 1 / -1; margin: 0 }

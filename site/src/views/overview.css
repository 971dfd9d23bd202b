.overview { display: grid; grid-template-columns: var(--two-columns); align-items: start; gap: 1rem }
.lists { display: grid; gap: 1rem }

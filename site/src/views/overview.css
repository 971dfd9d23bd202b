.overview { display: grid; grid-template-columns: var(--two-columns); align-items: start; gap: 1rem }
.lists { display: grid; gap: 1rem }
.chart { gap: 0.75rem }

/* The map stays in sight beside a long list, since pointing at a row lights it up. */
@media (min-width: 68.01rem) {
  .chart { position: sticky; top: 0.75rem }
}

aside {
  display: flex;
  flex-wrap: wrap;
  align-items: center;
  gap: 0.1rem 1rem;
  padding: 0.4rem var(--margin);
  background: var(--selected);
  font-size: 0.85rem;
}

.unread { background: light-dark(#fff0ea, #3b221b) }

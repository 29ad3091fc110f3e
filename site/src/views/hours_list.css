/* The page hears no keys while a browser's own list is open, so this draws the list in the page. */
@media not (pointer: coarse) {
  select, select::picker(select) { appearance: base-select; }
  select { align-items: center; }
  select::picker-icon { display: none; }
}

::picker(select) {
  max-height: 20rem;
  border: 1px solid var(--border);
  border-radius: var(--radius);
  background: var(--card);
  box-shadow: 0 4px 16px rgb(0 0 0 / 20%);
}

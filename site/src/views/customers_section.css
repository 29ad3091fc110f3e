.customer {
  display: grid;
  gap: 0.6rem;
  padding: 0.85rem;
  border: 1px solid var(--border);
  border-radius: var(--radius);
  background: var(--card);
  overflow-wrap: anywhere;
}

h3 { margin: 0; font-size: 0.95rem; }

ul { display: grid; gap: 0.45rem; margin: 0; padding: 0; list-style: none; }
li { display: grid; grid-template-columns: 1fr auto; column-gap: 0.5rem; margin: 0; }
li .loss { grid-area: 1 / 2; }
li small { grid-column: 1 / -1; color: var(--muted-foreground); }

form, .signature {
  display: flex;
  flex-direction: row;
  align-items: center;
  justify-content: space-between;
  gap: 0.5rem;
}
form input { flex: 1; min-width: 0; }

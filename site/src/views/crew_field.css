ul { display: flex; flex-wrap: wrap; gap: 0.3rem; margin: 0; padding: 0; list-style: none; }

li {
  display: flex;
  margin: 0;
  border: 1px solid var(--border);
  border-radius: var(--radius);
  background: var(--card);
  font-size: 0.875rem;
}
li.corrected { border-style: dashed; color: var(--muted-foreground); }
li button { padding: 0.15rem 0.5rem; white-space: normal; overflow-wrap: anywhere; }

small { overflow-wrap: anywhere; }

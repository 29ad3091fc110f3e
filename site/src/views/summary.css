dl, dd { margin: 0; }
dt { font-size: inherit; color: var(--muted-foreground); font-weight: 400; }

.totals {
  display: grid;
  grid-template-columns: repeat(4, 1fr);
  gap: 0;
  border: 1px solid var(--border);
  border-radius: var(--radius);
  background: var(--card);
}
.totals div {
  display: flex;
  flex-direction: column-reverse;
  justify-content: start;
  padding: 0.6rem 0.75rem;
}
.totals div + div { border-left: 1px solid var(--border); }
.totals dt { font-size: 0.75rem; line-height: 1.25; }
.totals dd { font-size: 1.6rem; font-weight: 700; }

.facts {
  display: grid;
  grid-template-columns: 6.5rem minmax(0, 1fr);
  gap: 0.3rem 0.75rem;
  overflow-wrap: anywhere;
}
.facts ol { margin: 0; padding-inline-start: 1.6em; }
.facts li { margin: 0; }

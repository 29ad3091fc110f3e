.section {
  display: grid;
  grid-template-columns: 1.6rem minmax(0, 1fr);
  gap: 0.75rem 0.6rem;
  align-items: center;
  padding-top: 1rem;
  border-top: 1px solid var(--border);
}

h2 { margin: 0; font-size: 1.05rem; }

.marker {
  display: grid;
  place-items: center;
  height: 1.6rem;
  border: 1.5px solid;
  border-radius: 50%;
  font-size: 0.8rem;
  font-weight: 700;
}
.done .marker {
  border-color: var(--primary);
  background: var(--primary);
  color: var(--primary-foreground);
}

.body { display: grid; grid-column: 1 / -1; grid-template-columns: minmax(0, 1fr); gap: 0.75rem; }

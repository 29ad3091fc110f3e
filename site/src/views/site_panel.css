.site-panel {
  border-radius: 12px;
  background: var(--panel);
  color: var(--panel-text);
  print-color-adjust: exact;
}

header {
  display: flex;
  flex-wrap: wrap;
  align-items: baseline;
  justify-content: space-between;
  gap: 0 1rem;
  padding: 0.75rem 1rem 0.25rem;
}
h2 { margin: 0; font-size: 1rem; }
header p { margin: 0; color: var(--stray); font-size: 0.8rem; }

.locks {
  display: flex;
  flex-wrap: wrap;
  gap: 0.25rem 1.5rem;
  margin: 0;
  padding: 0.25rem 1rem;
  list-style: none;
}
.locks li { margin: 0; }
.locks b { color: var(--lock); }
.locks a { color: inherit; }

.legend {
  display: flex;
  flex-wrap: wrap;
  gap: 0.25rem 0.9rem;
  margin: 0;
  padding: 0.5rem 1rem 0.75rem;
  list-style: none;
  font-size: 0.72rem;
}
.legend li { display: flex; align-items: center; gap: 0.35rem; margin: 0; }
.legend i { width: 0.7rem; height: 0.7rem; border-radius: 2px; background: var(--loss); }
.legend .own, .legend .other { height: 3px; width: 0.9rem; rotate: -33deg; }
.legend .own { background: var(--lock); }
.legend .other { background: var(--other-work); }
.legend .stray { width: 1rem; height: 0; border-top: 2px dashed var(--stray); }

/* The diagram's bottom left corner is empty, and its bottom right isn't. */
.site-panel :global(.zoomable-buttons) { inset: auto auto 0 0.75rem; }

@media print {
  header p, .site-panel :global(.zoomable-buttons) { display: none; }
}

.permit-screen {
  display: grid;
  grid-template-columns: minmax(0, 1fr);
  gap: 2rem;
  width: 100%;
  max-width: 96rem;
  margin: 0 auto;
  padding: 1rem 1.5rem 4rem;
}

.workspace {
  display: grid;
  grid-template-columns: minmax(24rem, 1fr) minmax(0, max(36rem, min(62%, (100vh - 21rem) * 1.8)));
  gap: 2rem;
  align-items: start;
}
.paper { display: grid; grid-template-columns: minmax(0, 1fr); gap: 1rem; }
.beside {
  position: sticky;
  top: calc(var(--look-bars) + 1rem);
  max-height: calc(100dvh - var(--look-bars) - 1.5rem);
  overflow-y: auto;
}

h1 { margin: 0; font-size: 1.5rem; outline: none; }
.paper :global(p) { margin: 0; }

@media (max-width: 62rem) {
  .permit-screen { padding-inline: 0.75rem; }
  .workspace { grid-template-columns: minmax(0, 1fr); gap: 1rem; }
  .beside { position: static; max-height: none; }

  /* In one column, the diagram comes just after the section that lists the breakers. */
  .paper { display: contents; }
  .paper :global(.section ~ .section) { order: 1; }
}

h2 { margin: 0; font-size: 1.2rem; }

section :global(td) { height: auto; padding-block: 0.3rem; }
section :global(tbody button svg) { opacity: 1; }

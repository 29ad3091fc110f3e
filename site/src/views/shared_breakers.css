/* The border alone has to stand out on a printout with no color. */
#shared-breakers { border: 3px solid var(--tone); break-inside: avoid; }
strong { font-size: 1.1rem; }

p { margin: 0; }
a { color: inherit; font-weight: 700; }

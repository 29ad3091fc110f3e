#overdue { padding-inline: max(min(1.5rem, 3vw), 50% - 46.5rem); border-radius: 0; }
p { margin: 0; }
a { color: inherit; font-weight: 700; }

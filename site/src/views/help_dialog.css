.help { --gap: 0.75rem; width: 36rem; }
h2 { outline: none; }
p { margin: 0; color: inherit; }

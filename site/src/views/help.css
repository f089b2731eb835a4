.help { width: min(38rem, 100% - 2rem); max-width: none; }
h2 { outline: none; }
p { color: var(--foreground); }
h3 { font-size: 1.05rem; }
.help > * { margin-block: 0 0.7rem; }

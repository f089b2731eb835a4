/* The list takes its height from the panel beside it, and scrolls. */
.log { flex: 1 1 0; min-height: 11rem; margin: 0; padding: 0; overflow-y: auto; font-size: 0.85rem; list-style: none; }
li { display: flex; gap: 0.6rem; margin: 0 0 0.25rem; padding-left: 0.5rem; border-left: 2px solid var(--marigold); }
li.console { border-color: var(--violet); }
li.fate { border-color: var(--rose); color: var(--rose); }
time { color: var(--muted-foreground); }

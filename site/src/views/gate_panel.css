.gate { justify-content: space-between; }

/* The hint under each of the panel's controls. */
:where(.gate) :global(small) { color: var(--muted-foreground); font-size: 0.76rem; }

.floor { padding: 0; gap: 0; overflow: hidden; background: linear-gradient(#1b1745, #14122e); }

/* The columns line up with the parts of the picture below them. */
.figures { display: grid; grid-template-columns: 23% 21% 28% 14% 14%; gap: 0; margin: 0; }
.figures > div { padding: 0.7rem 0 0 1rem; }
dt { color: var(--muted-foreground); font-size: 0.72rem; letter-spacing: 0.07em; text-transform: uppercase; }
dd { margin: 0; }
.value { font-size: 1.65rem; font-weight: 600; line-height: 1.2; }
.note { font-size: 0.78rem; }
.note:not(.danger) { color: var(--muted-foreground); }
[data-figure="Orders"] .value { color: var(--marigold); }

/* The briefing lies over the picture, and makes the stage taller if its list needs that. */
.stage { position: relative; display: grid; grid-template-columns: minmax(0, 1fr); }
.stage > :global(canvas) { grid-area: 1 / 1; align-self: center; }
.key { position: absolute; inset: auto 0 0.1rem; margin: 0; color: var(--muted-foreground); font-size: 0.7rem; text-align: center; }

.briefing {
  grid-area: 1 / 1;
  margin: 0.6rem 1rem 0.8rem 27%;
  display: grid;
  align-content: center;
  gap: 0.3rem;
  padding: 0.7rem 1.1rem;
  border: 1px solid var(--border);
  border-radius: var(--radius);
  background: #1f1b4a;
}
.briefing > h2 { margin: 0; font: 600 1.25rem var(--font-heading); }
.briefing > p { margin: 0 0 0.4rem; color: var(--muted-foreground); }

@media (width < 78rem) {
  .key { position: static; }
  .briefing { grid-row: 2; margin: 0.75rem; padding: 1rem; }
}

@media (width < 52rem) {
  .figures { grid-template-columns: 1fr 1fr; }
  [data-figure="Waiting"] { grid-column: 1 / -1; }
  .floor:has(.briefing) .figures > :not(:first-child) { display: none; }
}

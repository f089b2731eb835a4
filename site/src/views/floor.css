.floor { padding: 0; gap: 0; overflow: hidden; background: linear-gradient(#1b1745, #14122e); }

/* The columns line up with the parts of the picture below them. */
.figures { display: grid; grid-template-columns: 23% 21% 28% 14% 14%; gap: 0; margin: 0; }
.figures > div { padding: 0.7rem 0 0 1rem; }
dt { color: var(--muted-foreground); font-size: 0.72rem; letter-spacing: 0.07em; text-transform: uppercase; }
dd { margin: 0; }
.value { font-size: 1.65rem; font-weight: 600; line-height: 1.2; }
.note { font-size: 0.78rem; }
.note:not(.danger) { color: var(--muted-foreground); }
[data-figure="Orders"] .value { color: var(--marigold); }

.stage { position: relative; }
.key { position: absolute; inset: auto 0 0.1rem; margin: 0; color: var(--muted-foreground); font-size: 0.7rem; text-align: center; }

.briefing {
  position: absolute;
  inset: 0.6rem 1rem 0.8rem 27%;
  display: grid;
  align-content: center;
  gap: 0.3rem;
  padding: 0 1.1rem;
  border: 1px solid var(--border);
  border-radius: var(--radius);
  background: #1f1b4a;
}
.briefing h2 { margin: 0; font: 600 1.25rem var(--font-heading); }
.briefing p { margin: 0 0 0.4rem; color: var(--muted-foreground); }
.briefing fieldset { display: grid; grid-template-columns: repeat(3, 1fr) auto; gap: 0.6rem; margin: 0; padding: 0; border: 0; }
.briefing label { display: flex; align-items: start; gap: 0.5rem; padding: 0.5rem 0.6rem; border: 1px solid var(--border); border-radius: var(--radius); cursor: pointer; }
.briefing label:has(:checked) { border-color: var(--marigold); background: rgb(255 184 61 / 0.08); }
.briefing small { display: block; color: var(--muted-foreground); font-size: 0.76rem; font-weight: 400; line-height: 1.3; }
.briefing label > span { flex: 1; }
.best { float: right; color: var(--marigold); font-size: 0.76rem; }
.briefing button { height: auto; padding-inline: 1.1rem; font-size: 1rem; }

@media (width < 78rem) {
  .key { position: static; }
  .briefing { position: static; margin: 0.75rem; padding: 1rem; }
}

@media (width < 52rem) {
  .figures { grid-template-columns: 1fr 1fr; }
  [data-figure="Waiting"] { grid-column: 1 / -1; }
  .floor:has(.briefing) .figures > :not(:first-child) { display: none; }
  .briefing fieldset { grid-template-columns: 1fr; }
  .briefing button { min-height: 2.8rem; }
}

.verdict { --tone: var(--violet); min-height: 4.4rem; display: grid; align-content: center; padding: 0.3rem 0.8rem; border-radius: var(--radius); background: color-mix(in srgb, var(--tone) 14%, transparent); }
.verdict.open { --tone: var(--teal); }
.verdict.alarm { --tone: var(--rose); }
.verdict strong { color: var(--tone); font-size: 1.15rem; }
.verdict p { margin: 0; font-size: 0.82rem; line-height: 1.3; }

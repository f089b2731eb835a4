.panel > header .headline { color: var(--marigold); font-size: 1.8rem; }
hgroup p { margin: 0; color: var(--foreground); }

.runs { flex: 1; display: grid; grid-template-columns: repeat(auto-fit, minmax(13rem, 1fr)); gap: 0.6rem; }
.run { display: grid; grid-template: auto auto 1fr / 1fr auto; align-items: baseline; gap: 0.1rem; min-height: 11rem; padding: 0.6rem 0.75rem; border: 1px solid var(--border); border-radius: var(--radius); }
.run:first-child { border-color: var(--marigold); }
.run h3 { grid-column: 1 / -1; margin: 0; color: var(--muted-foreground); font: 500 0.85rem var(--font-sans); }
.run p { margin: 0; }
.run strong { font-size: 1.4rem; }
.run svg { grid-column: 1 / -1; align-self: end; width: 100%; height: 6rem; }
.load { fill: var(--marigold); }
.overload { fill: var(--rose); }
.capacity { stroke: #fff; stroke-dasharray: 3 3; vector-effect: non-scaling-stroke; }

.endings { flex: 1; display: grid; gap: 0.4rem; margin: 0; }
.endings > div { --tone: var(--violet); display: grid; grid-template-columns: 1fr auto; align-content: center; gap: 0.2rem; }
.endings > div::after { content: ""; grid-column: 1 / -1; height: 0.5rem; border-radius: 3px; background: linear-gradient(90deg, var(--tone) var(--share), var(--muted) 0); }
.endings > [data-ending="ordered"] { --tone: var(--marigold); }
.endings > [data-ending="just_looked"] { --tone: var(--teal); }
.endings > [data-ending="failed"] { --tone: var(--rose); }
dd { margin: 0; font-weight: 600; }

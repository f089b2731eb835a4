.chart { --margin: 4.6rem; --gap: clamp(0px, 0.18vw, 3px); }

.legend { display: flex; flex-wrap: wrap; gap: 0.1rem 0.9rem; margin: 0; padding: 0; color: var(--muted-foreground); font-size: 0.78rem; list-style: none; }
.legend li::before { content: ""; display: inline-block; width: 0.6rem; height: 0.6rem; margin-right: 0.35rem; border-radius: 2px; background: var(--swatch); }
.legend .pages { --swatch: var(--teal); }
.legend .payments { --swatch: var(--marigold); }
.legend .over { --swatch: var(--rose); }
.legend .gate { --swatch: var(--violet); }

.plot { position: relative; flex: 1; min-height: 11rem; margin: 1.1rem var(--margin) 0 0; }
.bars, .axis { display: grid; grid-template-columns: repeat(var(--slots), minmax(0, 1fr)); }
.bars { position: absolute; inset: 0; border-bottom: 1px solid var(--border); }

.bar { --paying: var(--marigold); position: relative; grid-row: 1; }
.bar.over { --paying: var(--rose); }
.bar.slowed { background: rgb(255 107 129 / 0.09); }
.bar.pointed { background: rgb(255 255 255 / 0.16); }
.bar > div, .bar > b, .bar i, .axis i { position: absolute; inset: auto var(--gap) 0 0; }
.bar > div { border-radius: 2px 2px 0 0; background: var(--paying); }
.bar i { right: 0; background: var(--teal); }
.bar.projected > div { opacity: 0.55; }
.bar > b { border-top: 2px solid #fff; background: rgb(255 255 255 / 0.12); }

.plot > input { position: absolute; inset: 0; width: 100%; margin: 0; opacity: 0; pointer-events: none; }
.plot:has(> input:focus-visible) .bars { outline: 2px solid var(--marigold); outline-offset: 2px; }
.reading { position: absolute; z-index: 1; top: calc(100% + 0.3rem); left: max(3rem, 100% * (var(--slot) + 0.5) / var(--slots)); margin: 0; padding: 0.15rem 0.5rem; translate: -50%; border: 1px solid var(--border); border-radius: var(--radius); background: var(--accent); font-size: 0.82rem; white-space: nowrap; pointer-events: none; }

.future, .captions { position: absolute; inset: -1.4rem 0 0 calc(100% * var(--past) / var(--slots) - 1px); pointer-events: none; }
.future { border-left: 1px solid var(--muted-foreground); background: linear-gradient(90deg, rgb(143 136 232 / 0.13), transparent); }
.future::before { content: "Now"; position: absolute; right: calc(100% + 0.45rem); color: var(--muted-foreground); font-size: 0.82rem; }
.captions { right: calc(-1 * var(--margin)); padding-left: 0.5rem; font-size: 0.82rem; text-shadow: 0 0 4px var(--card), 0 0 4px var(--card); }
.captions p { margin: 0; }
.peak { font-weight: 600; }

.rule { position: absolute; inset-inline: 0; border-top: 1px solid var(--rose); color: var(--rose); font-size: 0.75rem; line-height: 1; pointer-events: none; }
.rule span { position: absolute; left: calc(100% + 0.4rem); white-space: nowrap; }
.capacity span { bottom: 0; }
.rule.limit { border-top: 1px dashed #fff; color: #fff; }
.limit span { top: 0; }

.hint { position: absolute; top: 14%; left: 8%; width: 44%; margin: 0; color: var(--muted-foreground); font: italic 1.05rem/1.4 var(--font-heading); text-align: right; text-wrap: balance; }

.axis { height: 1.2rem; margin: -0.4rem var(--margin) 1rem 0; }
.axis > div { position: relative; grid-row: 1; }
.axis i { background: var(--violet); }
.axis span { position: absolute; top: 100%; left: 100%; padding-top: 0.15rem; translate: -50%; color: var(--muted-foreground); font-size: 0.72rem; }

@media (width < 52rem) {
  .chart { --margin: 3.9rem; }
  .hint { top: 6%; left: 0; width: 50%; font-size: 0.8rem; }
  .axis span { font-size: 0.62rem; }
}

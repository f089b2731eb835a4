.autopilot { display: flex; align-items: center; gap: 0.5rem; color: var(--muted-foreground); font-size: 0.85rem; }

.body { flex: 1; display: flex; flex-wrap: wrap; gap: 0.8rem; }
.body > :global(.storefront) { flex: 1 1 17rem; }
.map { flex: 99 1 42rem; display: grid; gap: 0.4rem; }
.map > svg { display: none; }
path { fill: none; stroke: var(--border); stroke-width: 2; stroke-dasharray: 3 3; vector-effect: non-scaling-stroke; }
path.lit { stroke: var(--violet); stroke-dasharray: none; }

.feature {
  display: grid;
  grid-template-columns: auto 1fr auto;
  align-content: center;
  align-items: center;
  gap: 0.1rem 0.5rem;
  padding: 0.4rem 0.65rem;
  border: 1px solid #453f82;
  border-radius: var(--radius);
  background: var(--muted);
  transition: background 0.3s;
}
.feature.off { border-style: dashed; background: transparent; color: var(--muted-foreground); }
.feature input { margin: 0; }
.feature label { font-weight: 600; white-space: nowrap; cursor: pointer; }
.feature small { grid-column: 1 / -1; color: var(--muted-foreground); font-size: 0.76rem; }

.marks { display: flex; align-items: center; gap: 0.15rem; height: 1.5rem; }
.lock { display: flex; color: var(--violet); font-size: 0.85rem; }
.pin { display: grid; place-items: center; width: 1.5rem; height: 1.5rem; min-height: 0; padding: 0; color: var(--marigold); }

@media (width >= 44rem) {
  .map { grid-template: repeat(3, 1fr) / 1fr 1.6rem 1fr 1.6rem 1fr; column-gap: 0; }
  .map > svg { display: block; grid-area: 1 / var(--column) / 4; width: 100%; height: 0; min-height: 100%; }
  .feature { grid-area: var(--row) / var(--column); }
}

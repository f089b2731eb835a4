.storefront {
  display: grid;
  grid-template-columns: 4.3rem calc(50% - 4.75rem) 1fr;
  align-content: space-between;
  gap: 0.2rem 0.3rem;
  margin: 0;
  padding: 0.4rem 0.6rem 0.55rem;
  border-radius: var(--radius);
  background: #f7eedd;
  color: #33291a;
  font-size: 0.76rem;
}

figcaption { grid-column: 1 / -1; margin: 0; color: #6e5f45; font-size: 0.66rem; letter-spacing: 0.07em; text-transform: uppercase; }
.picture { grid-row: span 3; display: grid; place-items: center; border-radius: 5px; background: #241d5c; }
.picture svg { width: 3.9rem; }
strong { display: flex; justify-content: space-between; font: 600 0.9rem var(--font-heading); }
strong, .part:nth-of-type(-n + 3), .part:nth-of-type(even) { grid-column: span 2; }

.part, .buy { display: flex; align-items: center; gap: 0.3rem; height: 1.45rem; padding-inline: 0.35rem; border-radius: 4px; white-space: nowrap; }
.part { background: #ecdfc5; }
.part.gone { border: 1px dashed #cbbb9a; background: none; }
.stars { color: #a86400; }
.scarce { color: #b3261e; font-weight: 600; }
.buy { justify-content: center; background: #33291a; color: #fff; font-weight: 600; }

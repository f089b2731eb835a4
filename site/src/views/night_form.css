.night-form { width: min(46rem, 100% - 1rem); max-width: none; }
form { display: grid; grid-template-columns: repeat(2, minmax(0, 1fr)); align-items: start; gap: 0.9rem 1.2rem; max-width: none; }
form > * { margin: 0; }
h2, fieldset, footer, #about-troubles { grid-column: 1 / -1; }

.entry, .crowd { display: grid; grid-template-columns: minmax(0, 1fr); gap: 0.3rem; }
textarea { height: 5rem; min-height: 0; }
small { display: block; color: var(--muted-foreground); font-size: 0.8rem; line-height: 1.35; }
.problem { margin: 0 0 0.15rem; color: var(--rose); font-size: 0.86rem; font-weight: 500; overflow-wrap: anywhere; }

figcaption, .crowd small { display: flex; justify-content: space-between; margin: 0; }
figcaption { color: var(--foreground); font-size: 1rem; font-weight: 500; }
figcaption strong:not(.danger) { color: var(--marigold); }
.minutes { display: flex; align-items: end; gap: 2px; height: 5rem; padding: 0.4rem 0.4rem 0; border-radius: var(--radius) var(--radius) 0 0; background: var(--background); }
.minutes i { flex: 1; border-radius: 2px 2px 0 0; background: var(--violet); }

fieldset { display: grid; grid-template-columns: inherit; gap: 0.4rem 1.2rem; min-width: 0; padding: 0; border: 0; outline: none; }
legend { margin-bottom: 0.3rem; padding: 0; font-size: 1rem; font-weight: 500; }
.trouble-row { display: grid; grid-template-columns: minmax(0, 1fr) auto auto; gap: 0.3rem; }
#add-trouble { justify-self: start; }

footer { display: flex; flex-wrap: wrap; align-items: center; justify-content: end; gap: 0.5rem; }

@media (width < 44rem) {
  .night-form { padding: 1rem; }
  form { grid-template-columns: minmax(0, 1fr); }
}

.least { display: grid; grid-template-columns: 1fr 5.5rem auto; align-items: center; gap: 0.2rem 0.5rem; }
.least input { min-width: 0; text-align: right; }

/* A refusal takes the hint's place, so that a button doesn't move away from the press that left the field. */
#about-least-rate { grid-column: 1 / -1; display: grid; }
#about-least-rate small { grid-area: 1 / 1; }
.covered { visibility: hidden; }
.problem { color: var(--rose); }

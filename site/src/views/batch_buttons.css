.by-hand { display: flex; flex-wrap: wrap; align-items: center; gap: 0.2rem 0.35rem; }
.by-hand span { flex: 1; font-weight: 500; white-space: nowrap; }
.by-hand small { width: 100%; }

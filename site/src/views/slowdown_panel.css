ul { flex: 1; display: grid; grid-template-columns: repeat(auto-fit, minmax(min(18rem, 100%), 1fr)); gap: 0.4rem; margin: 0; padding: 0; list-style: none; }

/* An active slowdown's row drains as its time runs out. */
li {
  display: flex;
  align-items: center;
  gap: 0.7rem;
  margin: 0;
  padding: 0.4rem 0.65rem;
  border: 1px solid var(--border);
  border-radius: var(--radius);
  background: linear-gradient(90deg, rgb(255 107 129 / 0.22) var(--left), transparent 0);
}
li.active { border-color: var(--rose); }
li > div { flex: 1; display: grid; }
span { font-weight: 400; }
small { color: var(--muted-foreground); font-size: 0.76rem; }
button { width: 4.2rem; }
.trouble { width: 4.2rem; color: var(--rose); font-size: 0.76rem; font-weight: 600; line-height: 1.2; text-align: center; }

.nights { display: grid; grid-template-columns: minmax(0, 1fr) 11rem; gap: 0.6rem; }
fieldset { display: grid; grid-template-columns: repeat(3, minmax(0, 1fr)); gap: 0.6rem; min-width: 0; margin: 0; padding: 0; border: 0; outline: none; }

.night { display: flex; align-items: center; border: 1px solid var(--border); border-radius: var(--radius); }
.night:has(:checked) { border-color: var(--marigold); background: rgb(255 184 61 / 0.08); }
.night button { flex: none; color: var(--muted-foreground); }
label { flex: 1; align-self: stretch; display: flex; align-items: start; gap: 0.5rem; min-width: 0; padding: 0.5rem 0.6rem; cursor: pointer; }
.own label { padding-right: 0; }
.words { flex: 1; display: flex; flex-wrap: wrap; align-items: baseline; justify-content: space-between; gap: 0 0.4rem; min-width: 0; overflow-wrap: anywhere; }
small { width: 100%; color: var(--muted-foreground); font-size: 0.76rem; font-weight: 400; line-height: 1.3; }
.best { color: var(--marigold); font-size: 0.76rem; }

.buttons { display: grid; align-content: start; gap: 0.4rem; }
.buttons .primary { font-size: 1rem; }

@media (width < 64rem) {
  .nights { grid-template-columns: minmax(0, 1fr); }
  .buttons button { min-height: 2.8rem; }
}

@media (width < 52rem) {
  fieldset { grid-template-columns: minmax(0, 1fr); }
  .night button { width: 2.6rem; height: 2.6rem; }
}

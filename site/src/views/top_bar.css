/* Where the bar is short of room, its words give way, and its buttons never do. */
header {
  position: sticky;
  top: 0;
  z-index: 5;
  display: grid;
  grid-template-columns: 1fr minmax(0, auto) 1fr;
  align-items: center;
  gap: 0.5rem 1.5rem;
  padding-block: 0.6rem;
  background: var(--background);
}

.title { display: flex; align-items: center; gap: 0.5rem; color: var(--marigold); font-size: 1.25rem; }
.title > :not(h1) { flex: none; }
h1 { margin: 0; color: var(--foreground); font: 600 min(1.25rem, 5.6vw) var(--font-heading); }
h1, .clock p { overflow: hidden; text-overflow: ellipsis; white-space: nowrap; }
h1 span { color: var(--muted-foreground); font-weight: 400; }

.clock { display: flex; align-items: center; gap: 0.9rem; }
.clock time { font-size: 1.7rem; font-weight: 600; line-height: 1; }
.clock > div { display: grid; gap: 0.3rem; width: 16.5rem; min-width: 0; }
.clock p { margin: 0; color: var(--muted-foreground); font-size: 0.8rem; }
.name { display: inline-block; max-width: 7rem; overflow: hidden; text-overflow: ellipsis; vertical-align: bottom; }
.clock progress { width: 100%; height: 4px; }

/* No button's size depends on its words, so that none moves when Play turns into Pause. */
.transport { display: flex; align-items: center; justify-content: end; gap: 0.25rem 0.75rem; }
.buttons { display: flex; align-items: center; gap: 0.25rem; }
.play { flex: none; width: 5.8rem; padding-inline: 0; }

@media (width < 72rem) {
  header { grid-template-columns: minmax(0, 1fr) auto; top: -2.5rem; }
  .title { grid-column: 1 / -1; }
}

@media (width < 52rem) {
  header { grid-template-columns: minmax(0, 1fr); }
  .clock > div { flex: 1; width: 0; }
  .transport { flex-wrap: wrap; column-gap: 0; }
  .transport .segmented, .segmented button { flex: auto; }
  .buttons { flex: 3 auto; justify-content: space-around; gap: 0; }
}

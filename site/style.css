@import "stet/look";

@palette { color: #ffb83d }

/* A sale night is always dark: an indigo sky, with marigold for whatever is being paid for. */
:root {
  --font-size: 14px;
  --font-heading: "Iowan Old Style", "Palatino Linotype", Palatino, Georgia, serif;
  --marigold: #ffb83d;
  --teal: #4fd1c5;
  --violet: #8f88e8;
  --rose: #ff6b81;
}

:root:has(.dark), .dark {
  --background: #0d0b20;
  --card: #16142f;
  --popover: #1c1939;
  --muted: #211e42;
  --secondary: #29254f;
  --accent: #332e60;
  --border: #2f2b58;
  --muted-foreground: #aba7cf;
}

.app { max-width: 100rem; margin: auto; padding: 0 1rem 2rem; font-variant-numeric: tabular-nums; }
main { display: grid; grid-template-columns: minmax(0, 1fr); gap: 0.75rem; }

/* The debrief is shorter than the controls. The clock's buttons would move if the scrollbar then
   went, or if the title that had scrolled away above them (top_bar.css) came back. */
:root { overflow-y: scroll; }

@media (width < 72rem) {
  .app { min-height: calc(100lvh + 2.5rem); }
}

/* A band is a wide panel with a narrow one beside it, or below it if there's no room. */
.band { display: grid; grid-template-columns: minmax(0, 1fr); gap: 0.75rem; }

@media (width >= 64rem) {
  .band:not(.roomy) { grid-template-columns: minmax(0, 1fr) 23rem; }
}

@media (width >= 88rem) {
  .band.roomy { grid-template-columns: minmax(0, 1fr) 23rem; }
}

.panel {
  display: flex;
  flex-direction: column;
  gap: 0.6rem;
  min-width: 0;
  padding: 0.8rem 1rem;
  border: 1px solid var(--border);
  border-radius: 0.8rem;
  background: var(--card);
}
.panel > header { display: flex; flex-wrap: wrap; align-items: center; justify-content: space-between; gap: 0.3rem 1rem; }
.panel > header h2 { margin: 0; font: 600 1.1rem var(--font-heading); }
.footnote { margin-top: auto; color: var(--muted-foreground); font-size: 0.76rem; }

/* Tables take the color of their panel, and keep their rows close. */
.panel table { --background: var(--card); --row-background: var(--card); }
.panel table :is(th, td) { height: auto; padding-block: clamp(0rem, 2vw - 0.6rem, 0.35rem); }

.toasts { width: min(34rem, 100vw - 2rem); }
dialog.confirm { overflow-wrap: anywhere; }

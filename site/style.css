@import "stet/look";

@palette { color: #ffb020; gray: cool }

/* A control room is kept dark, so index.html asks for the dark look on every device. */
:root {
  --radius: 6px;
  --font-sans: Inter, "Helvetica Neue", Arial, sans-serif;
  --digits: ui-monospace, "SF Mono", Consolas, "Liberation Mono", monospace;
  --amber: #ffbd45;
  --tally: #ff4545;
  --promo-stripes: repeating-linear-gradient(135deg, #2b303a 0 4px, #21252d 4px 8px);
}

body { background: #0a0c11; }
h1, h2, h3, p, dl, dd { margin: 0; }
ol, ul { margin: 0; padding: 0; list-style: none; }

/* Each trade has a hue, so rivals share a color wherever they appear. */
.trade-pizza { --hue: 25; }
.trade-shoes { --hue: 55; }
.trade-beer { --hue: 90; }
.trade-soda { --hue: 135; }
.trade-insurance { --hue: 175; }
.trade-travel { --hue: 220; }
.trade-cars { --hue: 258; }
.trade-beds { --hue: 290; }
.trade-phones { --hue: 322; }
.trade-toys { --hue: 355; }
[class*="trade-"] {
  --trade-fill: oklch(0.46 0.125 var(--hue));
  --trade-ink: oklch(0.92 0.06 var(--hue));
}

.panel {
  display: flex;
  flex-direction: column;
  min-height: 0;
  overflow: hidden;
  border: 1px solid var(--border);
  border-radius: 10px;
  background: var(--card);
  container: panel / inline-size;
}
.panel > header {
  display: flex;
  flex-wrap: wrap;
  align-items: baseline;
  justify-content: space-between;
  gap: 0.2rem 1rem;
  padding: 0.55rem 0.8rem;
  border-bottom: 1px solid var(--border);
  color: var(--muted-foreground);
  font-size: 0.72rem;
}
.panel > header h2 { color: var(--foreground); font-size: 0.85rem; font-weight: 700; }
.quiet { padding: 0.8rem; color: var(--muted-foreground); font-size: 0.8rem; }
.scrolls { position: relative; min-height: 0; overflow-y: auto; scrollbar-width: thin; }

main {
  display: flex;
  flex-direction: column;
  gap: 0.75rem;
  max-width: 110rem;
  min-height: 100dvh;
  margin-inline: auto;
  padding: 0.8rem 1rem;
}

@media (prefers-reduced-motion: reduce) {
  * { animation: none !important; transition: none !important; }
}

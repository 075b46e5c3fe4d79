.report { display: grid; grid-template-columns: minmax(0, 1fr); align-items: start; gap: 0.75rem; }
.verdict, .sheets { gap: 1rem; padding: 1.1rem; }
.sheets { padding-top: 0.4rem; background: var(--background); }

h2 { font-size: 1.6rem; font-weight: 800; }
hgroup p { color: var(--muted-foreground); font-size: 0.85rem; }
dt { color: var(--muted-foreground); font-size: 0.85rem; }
dd { font: 700 1rem var(--digits); }

.headline { display: flex; justify-content: space-between; }
.headline div { display: block; }
.headline div:last-child { text-align: end; }
.headline dd { font-size: 2.3rem; }
.sums { display: flex; flex-direction: column; gap: 0.4rem; }
.sums div { display: flex; align-items: baseline; justify-content: space-between; }

#comparison { padding: 0.7rem 0.8rem; border-radius: 6px; background: var(--warning-soft); font-size: 0.85rem; }

@media (width >= 62rem) {
  .report { grid-template-columns: 22rem minmax(0, 1fr); }
  .verdict { position: sticky; top: 0.75rem; }
}

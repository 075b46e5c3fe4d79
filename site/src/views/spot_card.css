.banner { display: flex; align-items: center; gap: 1rem; padding: 1rem; border-radius: 8px; background: var(--trade-fill); color: var(--trade-ink); }
.banner :global(svg) { width: 3rem; height: 3rem; stroke-width: 1.5; }
h2 { color: white; font-size: 1.4rem; font-weight: 800; }

dl { display: flex; flex-wrap: wrap; justify-content: space-between; gap: 0.5rem 1rem; }
dl div { display: block; }
dt, small { display: block; color: var(--muted-foreground); font-size: 0.75rem; }
dd, #standing { font-weight: 700; }

ol { margin-inline-start: 0.3rem; border-inline-start: 2px solid var(--input); }
li { position: relative; margin: 0; padding: 0.3rem 0 0.3rem 1rem; font-size: 0.85rem; }
li::before { position: absolute; top: 0.6rem; left: -6px; width: 10px; height: 10px; border-radius: 50%; background: var(--amber); content: ""; }
b { margin-inline-start: 0.3rem; }

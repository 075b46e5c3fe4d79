.wire { flex: 1; }
.entry {
  display: grid;
  grid-template-columns: auto 1fr;
  align-items: baseline;
  gap: 0.6rem;
  margin: 0;
  padding: 0.45rem 0.8rem;
  border-bottom: 1px solid var(--border);
  animation: arrive 1.2s ease-out;
}
time { color: var(--muted-foreground); font: 0.75rem var(--digits); }
h3 { font-size: 0.8rem; font-weight: 600; }
.yours h3 { color: var(--amber); }

details, summary { min-height: 0; margin: 0; padding: 0; border: 0; }
summary { color: var(--muted-foreground); font-size: 0.72rem; font-weight: 400; }
ul { margin-top: 0.2rem; }
.move { display: grid; grid-template-columns: 4.9rem 1fr auto; gap: 0.3rem; margin: 0; font-size: 0.7rem; }
.move b { padding-inline-start: 0.3rem; border-inline-start: 3px solid var(--trade-fill); color: var(--trade-ink); }
.move span { color: var(--muted-foreground); }
.move em { font-style: normal; }

@keyframes arrive { from { background: #ffbd4530; } }

header { display: flex; flex-wrap: wrap; align-items: center; gap: 0.75rem 1.75rem; }
hgroup { margin-inline-end: auto; }
h1 { font-size: 1.3rem; font-weight: 800; letter-spacing: -0.02em; }
h1 em { color: var(--amber); }
hgroup p { margin: 0; color: var(--muted-foreground); font-size: 0.8rem; }

.clocks { display: flex; align-items: center; gap: 0.75rem; }
#clock { min-width: 7ch; font: 700 1.9rem/1 var(--digits); }
#overrun {
  min-width: 6.6rem;
  padding: 0.3rem 0.5rem;
  border-radius: 4px;
  background: var(--success-soft);
  color: var(--success);
  font: 700 0.8rem/1.2 var(--digits);
  text-align: center;
}
#overrun.late { background: var(--warning-soft); color: var(--amber); }

.transport { display: flex; flex-wrap: wrap; align-items: center; gap: 0.4rem; }
.transport .primary { min-width: 7rem; }

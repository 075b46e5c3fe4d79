.money { flex: none; }
.body { display: grid; gap: 0.7rem; padding: 0.8rem; }

.money-bar { display: flex; height: 0.9rem; overflow: hidden; border-radius: 4px; }
.money-bar i { transition: flex-grow 0.4s; }
.billed { background: #2fa56b; }
.recovered { background: #a6f0c6; }
.to-come { background: #454d5e; }
.unplaced { background: var(--tally); }

dl { display: flex; flex-direction: column; gap: 0.35rem; }
dl div { display: flex; align-items: baseline; gap: 0.4rem; }
dt { flex: 1; color: var(--foreground); font-size: 0.78rem; }
dt i { display: inline-block; width: 0.55rem; height: 0.55rem; margin-inline-end: 0.4rem; border-radius: 2px; }
dd { min-width: 4.6rem; font: 700 0.95rem var(--digits); text-align: end; }
dd.count { min-width: 0; color: var(--muted-foreground); font: 0.7rem var(--font-sans); }
#recovered dt { color: var(--muted-foreground); }

.waiting { flex: 1; }
ul { padding: 0.5rem 0.8rem; }
li { margin: 0 0 0.3rem; animation: drop-in 0.5s ease-out; }
.bumped {
  display: flex;
  align-items: baseline;
  gap: 0.6rem;
  width: 100%;
  padding: 0.3rem 0.5rem;
  border-radius: 4px;
  background: var(--trade-fill);
  color: white;
  font-size: 0.75rem;
}
.bumped:hover { filter: brightness(1.25); }
.bumped b { flex: 1; text-align: start; }
.bumped small { color: var(--trade-ink); font-size: 0.68rem; }

@keyframes drop-in { from { translate: -3rem 0; opacity: 0; } }

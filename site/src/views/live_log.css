.legend { display: flex; flex-wrap: wrap; gap: 0 0.9rem; }
.legend i {
  display: inline-block;
  width: 1rem;
  height: 0.7rem;
  margin-inline-end: 0.3rem;
  border-radius: 2px;
  background: var(--trade-fill);
  vertical-align: -1px;
}
.legend .moved { box-shadow: inset 0 0 0 1.5px var(--trade-ink); }
.legend .filler { background: var(--promo-stripes); }

ol:focus-visible { outline-offset: -2px; }
.break { margin: 0; padding: 0.25rem 0.8rem 0.6rem; border-bottom: 1px solid var(--border); }

/* Each button has a column of its own, so that neither slides under the pointer as the other goes. */
.heading {
  display: grid;
  grid-template: "name summary time cancel" minmax(1.9rem, auto) / auto 1fr 4.1rem 3.1rem;
  align-items: center;
}
.name { grid-area: name; display: flex; align-items: center; gap: 0.6rem; margin-inline-end: 0.6rem; }
time { font: 700 0.85rem var(--digits); }
h3 { font-size: 0.8rem; font-weight: 500; }
h3, .slip { white-space: nowrap; }
.slip { color: var(--amber); font: 0.75rem var(--digits); }
.slip.extra { color: var(--success); }
.summary { grid-area: summary; color: var(--muted-foreground); font-size: 0.72rem; text-align: end; }
button { justify-self: end; margin-inline-end: -0.35rem; padding-inline: 0.35rem; font-size: 0.75rem; white-space: nowrap; }
.extra-time { grid-area: time; }
.extra-time.added { color: var(--amber); }
.cancel { grid-area: cancel; }

.on-air { background: #ff45451a; box-shadow: inset 3px 0 var(--tally); }
.on-air .summary { color: var(--destructive); font-weight: 700; }

.lost { padding-bottom: 0.25rem; }
.lost time, .lost h3 { color: var(--muted-foreground); text-decoration: line-through; }
.lost .summary { color: var(--destructive); }

@container panel (width < 38rem) {
  .heading { grid-template: "name time cancel" 1.9rem "summary summary summary" auto / 1fr 4.1rem 3.1rem; }
  .summary { margin-bottom: 0.3rem; text-align: start; }
}

/* On a phone, the name needs its line to itself. */
@container panel (width < 24rem) {
  .heading { grid-template: "name name name" 1.6rem "summary time cancel" auto / 1fr 3.6rem 3.1rem; margin-bottom: 0.3rem; }
  .summary { margin-bottom: 0; }
}

.strip { position: relative; display: flex; height: 2.5rem; }
.block { container-type: inline-size; }

.spot, .promo {
  display: grid;
  grid-template-columns: minmax(0, 1fr);
  align-content: center;
  gap: 0;
  width: calc(100% - 2px);
  height: 100%;
  overflow: hidden;
  border-radius: 4px;
  line-height: 1.25;
  white-space: nowrap;
}

.spot { padding: 0 0.35rem; background: var(--trade-fill); color: white; text-align: start; }
.spot:hover { filter: brightness(1.25); }
.spot b { overflow: hidden; font-size: 0.75rem; text-overflow: ellipsis; }
.spot small { color: var(--trade-ink); font-size: 0.68rem; }
.spot :global(svg) { display: inline; width: 0.7rem; height: 0.7rem; margin-inline-end: 2px; }
.replacement { box-shadow: inset 0 0 0 2px var(--trade-ink); animation: land 0.7s ease-out; }

.promo {
  background: var(--promo-stripes);
  color: var(--muted-foreground);
  font-size: 0.68rem;
  text-align: center;
}

@container (width < 5.8rem) { .price { display: none; } }
@container (width < 3.6rem) {
  .spot { padding: 0 0.2rem; }
  .spot b { font-size: 0.65rem; text-overflow: clip; }
}
@container (width < 2.6rem) {
  .spot { justify-items: center; padding: 0; }
  .spot b { font-size: 0.58rem; writing-mode: vertical-rl; }
  .spot small { display: none; }
}
@container (width < 1rem) { .promo { font-size: 0; } }

.played, .dropped { position: absolute; inset: 0; pointer-events: none; }
.played { background: rgb(8 10 16 / 0.38); }
.played.moving { border-right: 2px solid white; transition: width 0.1s linear; }
.dropped {
  border-left: 2px solid var(--tally);
  background: repeating-linear-gradient(135deg, #ff454566 0 3px, #1a0808aa 3px 9px);
}

@keyframes land { from { translate: 0 -1.2rem; opacity: 0; filter: brightness(2.5); } }

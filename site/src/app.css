.console { display: grid; grid-template-columns: minmax(0, 1fr); gap: 0.75rem; }
.column { display: flex; flex-direction: column; gap: 0.75rem; min-height: 0; }

/* In one column, the log comes straight after the desk, and each list keeps a steady height. */
@media (width < 46rem) {
  .column { display: contents; }
  .console :global(.log) { height: 28rem; }
  .console :global(.waiting), .console :global(.wire) { order: 1; height: 16rem; }
}

@media (46rem <= width < 70rem) {
  .console { grid-template: 40rem 15rem / 21rem minmax(0, 1fr); }
  .column:last-child { display: grid; grid-column: 1 / -1; grid-template: 100% / subgrid; }
}

/* On a wide screen the console fills the window, and its lists scroll. */
@media (width >= 70rem) {
  .console {
    flex: 1 0 30rem;
    grid-template: minmax(0, 1fr) / clamp(20rem, min(29vw, 48vh), 32rem) minmax(0, 1fr) 18.5rem;
    contain: size;
  }
}

.timeline { flex: none; flex-direction: row; gap: 0.7rem; padding: 0.4rem 0.8rem 0.6rem; }
.names { display: grid; align-content: space-between; padding: 1.4rem 0 0.6rem; color: var(--muted-foreground); font-size: 0.72rem; }
.key { color: var(--amber); }
.chart { position: relative; flex: 1; padding-top: 1.2rem; }
.tick { position: absolute; top: 0; height: 1.1rem; padding-left: 0.25rem; border-left: 1px solid #4a5160; color: var(--muted-foreground); font: 0.68rem var(--digits); }

.lane { position: relative; height: 2.2rem; }
#printed { height: 1.5rem; opacity: 0.75; }
.bar { position: absolute; inset-block: 0; overflow: hidden; border-radius: 2px; background: #323848; }
.bar, .tick, .off-air { transition: left 0.5s, width 0.5s; }
.bar span { position: absolute; bottom: 0; left: 0.25rem; font-size: 0.64rem; font-weight: 600; white-space: nowrap; }
#printed span { top: 0; }
.bar.game { background: #17505f; }
.bar.stoppage { bottom: 45%; background: repeating-linear-gradient(135deg, #9fd3de 0 1px, #0000 1px 4px); }
.bar.pod { bottom: 45%; min-width: 2px; background: var(--amber); }
#printed .pod { inset-block: 62% 0; }
.bar.gone { background: var(--tally); }
.bar.news { border: 1px solid var(--tally); background: #c81e1e77; }
.bar:focus-visible { outline: 2px solid white; outline-offset: 0; }

svg { display: block; width: 100%; height: 2rem; }
path { fill: none; stroke: var(--amber); stroke-opacity: 0.6; transition: d 0.5s; vector-effect: non-scaling-stroke; }
path.gone { stroke: var(--tally); stroke-dasharray: 3 3; stroke-opacity: 1; }

.off-air, #playhead { position: absolute; inset-block: 1.1rem -0.15rem; pointer-events: none; }
.off-air { right: 0; padding: 0.2rem 0.4rem; border-left: 1px dashed var(--tally); background: #2a0b0b66; color: var(--destructive); font-size: 0.7rem; }
#playhead { width: 2px; background: white; box-shadow: 0 0 8px white; transition: left 0.1s linear; }

@media (width < 46rem) {
  .names, .tick:nth-child(even), .off-air span, .bar:not(.game) span { display: none; }
}

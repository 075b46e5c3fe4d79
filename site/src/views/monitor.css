.monitor {
  position: relative;
  flex: none;
  aspect-ratio: 16 / 9;
  overflow: hidden;
  border: 3px solid #2a2f3a;
  border-radius: 10px;
  color: white;
  container-type: inline-size;
}

.lamp {
  position: absolute;
  top: 2cqw;
  left: 2cqw;
  padding: 0.1rem 0.45rem;
  border-radius: 3px;
  background: #10131acc;
  font-size: 0.62rem;
  font-weight: 800;
  letter-spacing: 0.08em;
  text-transform: uppercase;
}
.lamp.lit { background: #d81f1f; box-shadow: 0 0 12px var(--tally); }

.scene { position: absolute; inset: 0; display: grid; place-content: center; justify-items: center; gap: 1.5cqw; text-align: center; }
.scene :global(svg) { width: 17cqw; height: 17cqw; stroke-width: 1.5; }
h2 { font-size: 7cqw; font-weight: 800; line-height: 1.1; }
.scene p { font-size: 3.8cqw; }

.bars {
  background: linear-gradient(90deg, #bbb 14.3%, #bb2 0 28.6%, #2bb 0 42.9%, #2b3 0 57.1%, #b2b 0 71.4%, #b22 0 85.7%, #22b 0);
}
.bars div { padding: 4cqw 5cqw; background: #0a0c11f2; }
.bars h2 { margin-bottom: 1.5cqw; font-size: 5.4cqw; }
.bars p { font-size: 3.6cqw; }

.commercial {
  background: repeating-conic-gradient(at 50% 34%, #ffffff12 0 10deg, #0000 0 20deg), var(--trade-fill);
  color: var(--trade-ink);
}
.commercial h2 { color: white; font-size: 10cqw; }
.commercial :global(svg) { animation: pop 0.4s ease-out; }

.slate { background: linear-gradient(115deg, #0000 68%, #ffbd4522 0 76%, #0000 0 80%, #ffbd4511 0), radial-gradient(at 30% 0, #27407e, #0b1230); }
.slate h2 { font-style: italic; }
.channel { width: 13cqw; border-radius: 50%; background: var(--amber); color: #0b1230; font: italic 800 7cqw/13cqw var(--font-sans); }

.bulletin { background: radial-gradient(at 50% 30%, #c81e1e, #4a0707); }
.bulletin h2 { text-transform: uppercase; }
.bulletin p { width: 100cqw; padding: 1.2cqw; background: white; color: #1a0505; font-weight: 700; }

@keyframes pop { from { scale: 0.4; rotate: -20deg; } }

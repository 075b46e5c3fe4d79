.desk { display: grid; grid-template-columns: 1fr 1fr; gap: 0.5rem; }

button {
  display: grid;
  grid-template-columns: auto 1fr;
  align-items: center;
  gap: 0 0.5rem;
  padding: 0.35rem 0.55rem;
  border: 1px solid color-mix(in oklab, var(--lamp) 45%, black);
  border-radius: 8px;
  background: linear-gradient(color-mix(in oklab, var(--lamp) 22%, #12141a), #14161c);
  box-shadow: 0 3px 0 color-mix(in oklab, var(--lamp) 30%, black);
  color: var(--lamp);
  text-align: start;
}
button > :global(svg) { grid-row: span 2; }
button:hover:enabled { filter: brightness(1.25); }
button:active:enabled { box-shadow: none; translate: 0 3px; }
button:disabled { filter: grayscale(1); opacity: 0.7; }
b { color: var(--foreground); font-size: 0.78rem; }
small { color: var(--muted-foreground); font-size: 0.7rem; }

#overtime { --lamp: var(--amber); }
#cancel { --lamp: #6cc4ff; }
#news { --lamp: #ff6b6b; }
#standby { --lamp: var(--success); }

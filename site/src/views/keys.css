p { display: flex; flex-wrap: wrap; gap: 0.35rem 0.8rem; color: var(--muted-foreground); font-size: 0.72rem; }

@media (width < 70rem) { p { display: none; } }

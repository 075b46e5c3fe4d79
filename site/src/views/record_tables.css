.advertiser { width: auto; padding: 0.1rem 0.5rem; border-radius: 4px; background: var(--trade-fill); color: white; font-weight: 700; }
.advertiser:hover { filter: brightness(1.25); }

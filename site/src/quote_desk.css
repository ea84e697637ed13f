.step-cards { align-items: start }
.offer { display: grid; gap: .35rem; padding: .75rem; border-radius: var(--radius); background: var(--muted) }
.price { font-size: 1.125rem; font-variant-numeric: tabular-nums }
.offer button:not(.ghost) { background: var(--card) }
.offers { display: grid; grid-template-columns: repeat(auto-fill, minmax(min(15rem, 100%), 1fr)); gap: .75rem; align-items: start }

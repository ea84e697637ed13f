.routes { display: grid; grid-template-columns: repeat(auto-fill, minmax(min(12.5rem, 45%), 1fr)); gap: .75rem }
.route {
  display: grid; gap: .15rem; justify-content: start; justify-items: start; align-content: start; padding: .8rem 1rem;
  border: 1px solid var(--border); border-radius: var(--radius); background: var(--card); text-align: start;
}
.route:hover { border-color: var(--primary) }
.route[aria-pressed=true] {
  border-color: var(--primary); box-shadow: 0 0 0 1px var(--primary);
  background: color-mix(in srgb, var(--primary) 6%, var(--card));
}
.total { font-size: 1.5rem; letter-spacing: -.02em; font-variant-numeric: tabular-nums }
.beaten .total { color: var(--muted-foreground); font-weight: 400 }

.hint { display: flex; margin: 0; gap: .5rem; color: var(--muted-foreground); font-size: .875rem }
.hint :global(svg) { flex: none; margin-top: .15rem }

.setup { width: 100%; max-width: 38rem; margin-inline: auto; --gap: 1.5rem }
.sides { display: grid; grid-template-columns: 1fr 1fr; gap: 1rem }
.sides button {
  display: grid; gap: .35rem; place-content: start; padding: 1.25rem; text-align: start;
  border: 1px solid var(--border); border-radius: var(--radius); background: var(--card);
}
.sides button[aria-pressed=true] { border-color: var(--primary); box-shadow: 0 0 0 1px var(--primary) }
.sides :global(svg) { width: 1.75rem; height: 1.75rem; color: var(--primary-text) }
.picker { display: grid; gap: .35rem }

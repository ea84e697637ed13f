.drawing {
  display: flex; align-items: center; gap: .4rem; min-height: 2rem; padding-inline: .6rem;
  border: 1px solid var(--border); border-radius: var(--radius); background: var(--card);
}

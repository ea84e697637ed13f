.whereabouts-line { display: flex; gap: .5rem; font-weight: 600 }
.pin { flex: none; height: 1lh; color: var(--primary) }

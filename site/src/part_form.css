.posting { width: 100%; max-width: 46rem; margin-inline: auto }
h2 { margin-top: .75rem }
.step-fields { flex: 1; display: grid; grid-template-columns: auto 9rem 1fr auto; gap: .5rem; align-items: center }
.detail input { width: 100% }

@media (width < 40rem) {
  .step-fields { grid-template-columns: auto 1fr auto }
  .detail { grid-area: 2 / 1 / auto / -1 }
}

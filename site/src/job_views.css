.handoff { display: grid; grid-template-columns: 1fr auto 1.2fr auto 1fr; gap: .5rem }
.handoff > div { --gap: .75rem; align-content: start; min-width: 0 }
.arrow { place-self: center; color: var(--muted-foreground) }
.job { border-top: 3px solid var(--primary) }
.job.sent { border-top-color: var(--success) }
address { display: grid; font-style: normal }
.from h3, .to h3 { color: var(--muted-foreground); font-size: .75rem; letter-spacing: .04em; text-transform: uppercase }

@media (width < 48rem) {
  .handoff { grid-template-columns: 1fr }
  .arrow { rotate: 90deg }
}

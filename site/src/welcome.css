main {
  display: grid; grid-template-columns: repeat(auto-fit, minmax(min(20rem, 100%), 1fr));
  gap: 3rem; align-items: center; align-content: center;
  max-width: 64rem; min-height: 100dvh; margin-inline: auto; padding: 2rem 1.25rem;
}
h1 { font-size: clamp(2rem, 5vw, 3.25rem); line-height: 1.05; letter-spacing: -.03em }
.wordmark { display: flex; align-items: center; gap: .5rem; font-weight: 600; color: var(--primary-text) }
.lead { font-size: 1.125rem }
.sketch { display: flex; align-items: center; gap: .5rem; margin-top: 3.5rem; color: var(--muted-foreground) }
.work {
  position: relative; flex: 1; padding: .4rem; border-radius: 0 0 4px 4px;
  background: var(--primary); color: var(--primary-foreground); font-weight: 600; text-align: center;
}

/* Each step is drawn as a heat sink, and these are its fins. */
.work::before {
  content: ""; position: absolute; inset: -2.5rem 0 100%;
  background: linear-gradient(90deg, var(--primary) 4px, transparent 0) 0 0 / calc((100% - 4px) / 10) 100%;
}

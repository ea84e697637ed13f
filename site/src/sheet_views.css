.step-chain { display: flex; flex-wrap: wrap; align-items: center; gap: .25rem .1rem; color: var(--muted-foreground) }
.part-link { display: grid }
.part-link a { font-weight: 600 }
.step-heading { display: flex; gap: .6rem; min-width: 0 }
.step-heading p { margin: 0 }

/* This is ruled like the title block of a drawing. */
.facts { display: flex; flex-wrap: wrap; gap: 1px; margin: 0; overflow: hidden; border: 1px solid var(--border); border-radius: var(--radius); background: var(--border) }
.facts div { flex: 1 1 auto; padding: .6rem .9rem; background: var(--card) }
.facts dt { color: var(--muted-foreground); font-size: .75rem }
.facts dd { margin: 0; font-weight: 600 }

.timeline, .legend {
  --other: color-mix(in srgb, var(--muted-foreground) 30%, var(--card));
  --transit: color-mix(in srgb, var(--primary) 20%, var(--card));
}
.timeline { --labels: 16rem; overflow-x: auto; font-size: .875rem }
.chart { position: relative; min-width: 42rem; padding-top: 2.5rem }

/* The axis lies behind every lane, so that its lines and weekends run all the way down. */
.axis { position: absolute; inset: 0 0 0 var(--labels); overflow: hidden }
.tick, .deadline { position: absolute; inset-block: 0 }
.tick { border-left: 1px solid color-mix(in srgb, var(--border) 55%, transparent); color: var(--muted-foreground); font-size: .75rem; text-align: center; white-space: nowrap }
.tick b { position: relative; z-index: 1; display: block; height: 1.1rem; color: var(--foreground) }
.weekend { background: color-mix(in srgb, var(--muted) 70%, transparent) }
.deadline { border-right: 3px solid var(--destructive) }

.step { position: relative; padding-block: .4rem; border-top: 1px solid var(--border) }
h4, .who { position: sticky; left: 0; z-index: 2; width: var(--labels); background: var(--card) }
h4 { font-size: .75rem; letter-spacing: .04em; text-transform: uppercase }
.lane { display: grid; grid-template-columns: var(--labels) 1fr; color: var(--muted-foreground) }
.lane.chosen { color: var(--primary-text); font-weight: 600 }
.who { display: flex; align-items: center; gap: .5rem; padding-right: .75rem }
.shop { flex: 1 }
.amount { flex: none; font-variant-numeric: tabular-nums }
.track { position: relative; align-self: center; height: 1.75rem }
.bar, .truck { position: absolute; inset-block: .25rem }
.bar { min-width: 3px; border-radius: 3px; background: var(--other) }
.chosen .bar { background: var(--primary) }
.truck { display: grid; place-items: center; overflow: hidden; border-radius: 0 1rem 1rem 0; background: var(--transit) }

.legend { display: flex; flex-wrap: wrap; gap: .25rem 1.25rem; font-size: .8125rem }
.legend span { display: flex; align-items: center; gap: .4rem }
.swatch { width: 1.1rem; height: .7rem; border-radius: 2px; background: var(--other) }
.on-route { background: var(--primary) }
.in-transit { background: var(--transit) }
.due { width: 3px; height: 1rem; background: var(--destructive) }

/* On a phone, each name goes above its bar, so that all of the days fit. */
@media (width < 48rem) {
  .timeline { --labels: 0rem }
  .chart { min-width: 0 }
  .tick:not(:nth-child(2n + 1)) span { visibility: hidden }
  .lane { grid-template-columns: minmax(0, 1fr) }
  .track { height: 1.4rem }
  h4, .who { width: auto; background: none }
}

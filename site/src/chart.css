.chart { margin: 0; padding: 2.1rem 1.6rem .9rem 2.9rem; border-radius: calc(var(--radius) * 1.5); background: var(--sky); color: var(--sky-text); font-size: .78rem; font-variant-numeric: tabular-nums; print-color-adjust: exact }
.chart-area { position: relative; height: clamp(15rem, 100dvh - 26rem, 36rem); cursor: crosshair }
.chart-area span { position: absolute; white-space: nowrap; pointer-events: none }

.time-tick { top: 0; bottom: 0; border-left: 1px solid var(--sky-grid) }
.time-tick span { top: calc(100% + .4rem); translate: -50% }
.marker-tick { left: 0; right: 0; border-top: 1px solid var(--sky-grid) }
.marker-tick span { right: calc(100% + .55rem); translate: 0 -50% }
/* A turtle at the chart's edge mustn't hide her marker's number. */
.from-now .marker-tick span { right: calc(100% + .85rem) }
.axis-title { left: -2.1rem; bottom: calc(100% + .5rem) }
.unsaved { right: 0; bottom: calc(100% + .6rem); font-weight: 600; letter-spacing: .06em; text-transform: uppercase }
.landmark { left: 0; right: 0; border-top: 1px dashed color-mix(in srgb, var(--sky-text) 45%, transparent) }
.landmark span { right: .25rem; translate: 0 -50%; padding: 0 .35rem; border-radius: .25rem; background: color-mix(in srgb, var(--sky) 80%, transparent) }
.team-label { padding: 0 .45rem; border-radius: 1rem; background: var(--team); color: #0d1733; font-weight: 600 }
.turtle-mark { display: grid; padding: .2rem; border: 1px solid #0d1733; border-radius: 50%; background: #fdf6dc; color: #0d1733; font-size: .95rem; translate: -50% 50% }

figcaption { display: flex; flex-wrap: wrap; gap: .25rem 1.1rem; margin-top: 2.2rem; color: inherit; font-size: inherit }
.key::before { content: ""; display: inline-block; width: .8rem; height: .8rem; margin-right: .4rem; border-radius: .2rem; vertical-align: -.1rem }
.gap-key::before { background: var(--unvisited) }
.overdue-key::before { background: var(--overdue) }
.planned-key::before { height: 2px; background: var(--sky-text); opacity: .5; vertical-align: .2rem }
.readout { flex: 1 0 min(100%, 20rem); text-align: right }

@media (max-width: 40rem) {
  .chart { padding-inline: 2.4rem 1.2rem; font-size: .7rem }
  .chart-area { height: 16rem }
  .time-tick:nth-child(even) span { display: none }
  .readout { text-align: left }
}

/* On a phone, a smaller chart stays in view while a walk is being changed below it. */
@media screen and (max-width: 60rem) and (min-height: 36rem) {
  :global(.board:has(.preview, > form)) .chart { position: sticky; top: 3.3rem; z-index: 2; padding-bottom: 1.9rem }
  :global(.board:has(.preview, > form)) .chart-area { height: 11rem }
  :global(.board:has(.preview, > form)) figcaption { display: none }
}

@media print { .readout { display: none } }

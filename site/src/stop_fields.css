.stops { display: grid; gap: .4rem }
.stop { flex: 1; display: grid; grid-template-columns: minmax(0, 1fr) 3.4rem minmax(0, 1fr) 2rem; gap: .25rem .5rem; align-items: center }
.stop input { width: 100%; min-width: 0 }
.stop :global(.field-error) { order: 1; grid-column: 1 / -1 }
.stops :global(li) { padding: 0; border: 0; box-shadow: none }
.headings { padding-inline-start: 2.25rem; font-weight: 500; white-space: nowrap }
.arrival { color: var(--muted-foreground); font-variant-numeric: tabular-nums; text-align: center }

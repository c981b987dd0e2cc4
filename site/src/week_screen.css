.week { display: grid; grid-template-columns: repeat(4, minmax(0, 1fr)); gap: 1rem; padding: 0; list-style: none }
.week > li { display: grid; margin: 0 }
.week > li:first-child { grid-column: span 2 }

.night, .closed { border: 1px solid var(--border); border-radius: calc(var(--radius) * 1.5) }
.night { overflow: hidden; background: var(--card); color: inherit; text-decoration: none }
.night:hover { border-color: var(--primary); box-shadow: 0 4px 16px #0d173326 }
.thumbnail { height: 10.5rem; padding: .75rem; background: var(--sky) }
.unplanned { display: grid; place-content: center; justify-items: center; gap: .25rem; color: var(--sky-text) }
.lone-turtle { width: 2.25rem; height: 2.25rem; stroke-width: 1.25 }
.summary, .closed { display: grid; gap: .35rem; padding: .8rem 1rem 1rem }
.closed { border-style: dashed; place-content: center; justify-items: center }

h2 { margin: 0; font-size: 1.2rem }
h2 small { color: var(--muted-foreground); font: 400 .85rem var(--font-sans); letter-spacing: 0 }
p { margin: 0 }

@media (max-width: 60rem) { .week { grid-template-columns: repeat(2, minmax(0, 1fr)) } }

@media (max-width: 32rem) {
  .week > li { grid-column: span 2 }
  .week > li:not(:first-child) .thumbnail { height: 6.5rem }
}

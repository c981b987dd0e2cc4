.preview { display: grid; gap: .5rem; margin-top: .3rem; padding-top: .8rem; border-top: 1px solid var(--border) }
.preview small { text-align: center }
.stepper { display: flex; align-items: center; justify-content: space-between; font-variant-numeric: tabular-nums }
.stepper strong { font-size: 1.35rem }
.bars { width: calc(100% - .6rem); height: 3rem; margin: 0 auto -.4rem; fill: color-mix(in srgb, var(--overdue) 40%, transparent) }
.bars .chosen { fill: var(--primary-text) }
input[type=range] { width: 100%; margin: 0 }

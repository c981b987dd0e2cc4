.steps { padding: 0; list-style: none; font-size: 1.1rem }
.steps li { display: grid; grid-template-columns: 5.25rem 1fr; margin: 0; break-inside: avoid }
.steps time { font-size: 1.5rem; font-weight: 600; line-height: 1.1; font-variant-numeric: tabular-nums }
.steps div { position: relative; padding: 0 0 1.1rem 1.25rem; border-left: 2px solid var(--border) }
.steps li:last-child div { border-color: transparent }
.steps div::before { content: ""; position: absolute; left: -7px; top: .4rem; border: 6px solid var(--primary-text); border-radius: 50% }
.steps p { margin: 0; color: var(--muted-foreground) }

.whole-screen { width: 100vw; max-width: none; height: 100dvh; max-height: none; margin: 0; border: 0; border-radius: 0; outline: 0 }
.whole-screen h2 { margin: 0 }
.whole-screen .steps { margin-top: 1.5rem }
.whole-screen .team-turtles { margin-top: 1rem }
.team-turtles { --gap: .5rem; max-width: 26rem }
.team-turtles :global(h2) { margin: .5rem 0 0; font-size: 1.1rem }
.team-turtles:empty { display: none }

@import "stet/look";

@palette { color: #2f4b8f }

:root { --font-heading: "Iowan Old Style", Charter, Georgia, serif }

/* A chart is dark in either theme, like the beach that it shows. No team is red, as the gaps are. */
:root { --sky: #0d1733; --sky-text: #b9c5e4; --sky-grid: #ffffff14; --unvisited: #4d2745; --overdue: #9c3a4d }
.team-1 { --team: #5cd6f2 }
.team-2 { --team: #ffd666 }
.team-3 { --team: #7fe3a2 }
.team-4 { --team: #c9adff }
.team-5 { --team: #ffb37a }
.team-6 { --team: #d5dcec }

.plot { display: block; position: relative; width: 100%; height: 100%; overflow: visible; clip-path: inset(-4px 0) }
.plot rect { shape-rendering: crispEdges }
.plot .gap { fill: var(--unvisited) }
.plot .overdue { fill: var(--overdue) }
.plot .outlined { fill: #ffffff59 }
.plot .walk { fill: none; stroke: var(--team); stroke-width: 2.5; stroke-linejoin: round; stroke-linecap: round; vector-effect: non-scaling-stroke }
.plot .proposed { stroke-width: 4 }
.plot .planned { stroke-width: 1.5; opacity: .4 }
.plot .replaced { stroke-width: 1.5; stroke-dasharray: 3 6; opacity: .7 }

/* A night's chart, which stays in view beside its walks. */
.board { display: grid; grid-template-columns: minmax(0, 1fr) 22rem; gap: 1.5rem; align-items: start }
.board > :first-child { position: sticky; top: calc(var(--look-bars) + .75rem); min-width: 0 }
.board > aside { --gap: .75rem }
.board h2 { margin: 0 }
.board > form { gap: .75rem }
.figures { grid-template-columns: repeat(3, minmax(0, 1fr)); gap: 1rem }
.switches { column-gap: 1.5rem }
.warnings { display: flex; flex-wrap: wrap; gap: .15rem 1.5rem; margin: 0; list-style: none; overflow-wrap: anywhere }

.walk-card { display: grid; gap: .4rem; padding: .8rem 1rem; border-inline-start: .35rem solid var(--team) }
.walk-card > :not(dialog), .walk-card h3 { margin: 0; overflow-wrap: anywhere }
.walk-card h3 { font-size: 1.15rem }
.walk-card .row { --gap: .4rem }
.walk-card > :first-child { align-items: baseline }

@media (min-width: 60.01rem) {
  .board > form > footer { position: sticky; bottom: 0; margin-block: 0 -1rem; padding-block: .75rem; background: var(--card) }
}

@media (max-width: 60rem) {
  .board { display: flex; flex-direction: column; align-items: stretch; gap: 1rem }
  .board > :first-child { display: contents }
  .board :is(input, button) { scroll-margin-top: 19rem }
}

@media (max-width: 40rem) {
  .figures { grid-template-columns: minmax(0, 1fr); gap: .35rem }
  .figures > div { display: grid; grid-template-columns: 1fr auto; align-items: center; gap: 0 .5rem; padding-top: .35rem }
  .figures dt + dd { grid-area: 1 / 2 / span 2; font-size: 1.35rem }
}

/* On a phone, the table's five columns share the screen's width, and their words wrap. */
@media screen and (max-width: 48rem) {
  .marker-table table { min-width: 0; font-size: .75rem }
  .marker-table :is(col, th, td) { width: auto !important; min-width: 0 !important; padding-inline: .25rem; white-space: normal }
  .marker-table td:nth-child(2) { overflow-wrap: anywhere }
  .marker-table th, .marker-table th * { font-size: .7rem; white-space: normal }
  .marker-table th { vertical-align: top }
  .marker-table th button { flex-direction: column; align-items: end; text-align: end; gap: 0; height: auto; margin: 0; padding: 0 }
}

@media print {
  .no-print { display: none }
  :root { --sky: #fff; --sky-text: #222; --sky-grid: #0002; --unvisited: #fbdcdc; --overdue: #ee9c9c }
  .plot .walk { stroke: color-mix(in srgb, var(--team) 55%, black) }
}

/* Red light leaves no other color anywhere, even in Stet's own notices and dialogs. */
:root:has(.red-light),
body:has(.red-light),
.red-light *,
.red-light ::before,
.red-light ::after,
.red-light dialog::backdrop,
.red-light ~ *,
.red-light ~ * * {
  color-scheme: dark !important;
  background: #000 !important;
  color: #f00 !important;
  caret-color: #f00 !important;
  border-color: #900 !important;
  outline-color: #900 !important;
  box-shadow: none !important;
  scrollbar-color: #600 #000;
}

/* An emoji ignores `color`. So all text is left clear, and only its red shadow shows. */
@media screen {
  .red-light *, .red-light ~ *, .red-light ~ * * {
    -webkit-text-fill-color: transparent !important;
    text-shadow: 0 0 #f00 !important;
  }
}

/* Nor does a tap, a selection or a radio button. With one background, buttons need their borders. */
.red-light * { -webkit-tap-highlight-color: transparent }
.red-light ::selection, .red-light ~ * ::selection { background: #600; color: transparent; text-shadow: 0 0 #f00 }
.red-light dialog dialog, .red-light dialog button { border: 1px solid }
.red-light input[type=radio] { appearance: none; width: 1.25rem; height: 1.25rem; border: 2px solid; border-radius: 50% }
.red-light input[type=radio]:checked { background: radial-gradient(#f00 45%, #000 50%) !important }

/* Forms */
.settings { max-width: 44rem }
.fields { display: grid; grid-template-columns: repeat(auto-fit, minmax(8.5rem, 1fr)); gap: 1rem; align-items: start }
.landmark-fields { display: grid; grid-template-columns: 7rem 1fr auto; gap: .5rem; align-items: start }
.landmark-fields input { width: 100% }
.account-links { --gap: 0; flex-wrap: nowrap }

/* Signing in, under a night sky and over the sea and the sand. */
.shore {
  min-height: 100dvh;
  display: grid;
  place-items: center;
  padding: 1rem;
  background:
    radial-gradient(circle at 82% 14%, #fdf6dc 0 2.2rem, #fdf6dc30 2.3rem, transparent 10rem),
    radial-gradient(130% 26% at 35% 100%, #6b6150 0 88%, #cfdcea 89.5%, #3c5c8a 92%, transparent 100%),
    linear-gradient(#080f26, #25376b 58%, #10214a 58%, #1b3866);
}
.emblem { width: 2.75rem; height: 2.75rem; color: var(--primary-text) }
.sign-in { width: 100%; max-width: 24rem; margin-inline: auto }
.signed-out { visibility: hidden }
.sign-in-again { width: 26rem; border: 0; background: none; box-shadow: none }
.sign-in-again[open] { display: grid; gap: 1rem }
.sign-in-again > .row { order: -1 }
.sign-in-again::backdrop { background: var(--background) }
fieldset[name=code] { display: contents }

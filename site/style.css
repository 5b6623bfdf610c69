@import "stet/look";

/* The build works out the page's colors from this one, which is the rust of a seismograph's ink. */
@palette { color: #b4461f; gray: warm }

/* A title, a name or an address may have no spaces, and still has to fit a phone. */
main, dialog { overflow-wrap: anywhere }

.sign-in { width: 100%; max-width: 24rem; margin-inline: auto }
.signed-out { visibility: hidden }
.sign-in-again { width: 26rem; border: 0; background: none; box-shadow: none }
.sign-in-again[open] { display: grid; gap: 1rem }
.sign-in-again > .row { order: -1 }
.sign-in-again::backdrop { background: var(--background) }
fieldset[name=code] { display: contents }
hgroup > .row { margin-top: 0.5rem }
.short-form { max-width: 28rem }

/* Each station has one color, on the map and off it. */
.station-0 { --station: light-dark(#1d63c4, #7db1ff) }
.station-1 { --station: light-dark(#157f4a, #5fd39a) }
.station-2 { --station: light-dark(#8a3fc2, #cf9bf7) }
.station-3 { --station: light-dark(#9a6700, #e8bd55) }
.station-4 { --station: light-dark(#c22f77, #f78fc0) }
.station-5 { --station: light-dark(#0b7a88, #5fd0de) }
.station-chip {
  display: inline-grid; place-items: center; flex: none; width: 1.75rem; height: 1.75rem;
  border-radius: 0.45rem; background: var(--station); color: var(--card); font-weight: 700;
}
.star { width: 1.75rem; color: var(--primary-text); fill: currentColor }

/* The map */
.map { display: block; width: 100%; height: auto; user-select: none }
.map.draggable { cursor: grab }
.map .paper { fill: light-dark(#fffdf8, #1b1815); stroke: var(--muted-foreground) }
.map .rule { stroke: var(--muted-foreground); opacity: 0.1 }
.map .rule.major { opacity: 0.25 }
.map text { fill: var(--muted-foreground); font-size: 12px; text-anchor: middle }
@media (width < 36rem) { .map text { font-size: 17px } }
.map .tick.north { text-anchor: end }
.station-marker path { fill: var(--station); stroke: var(--card); stroke-width: 1.5; stroke-linejoin: round }
.map .station-marker text { fill: var(--card); font-size: 13px; font-weight: 700 }
.map .unused { opacity: 0.3 }
.range { fill: var(--station); fill-opacity: 0.05; stroke: var(--station); stroke-width: 2 }
.range.replaced { fill: none; stroke-width: 1.25; stroke-dasharray: 4 5; opacity: 0.7 }
.pin path { fill: none; stroke: var(--muted-foreground); stroke-width: 1.75 }
.pin.named path { stroke: var(--foreground); stroke-width: 2.5 }
.map .pin .halo { stroke: var(--card); stroke-width: 5 }
.epicenter path { fill: var(--primary-text); stroke: var(--card); stroke-width: 1.5 }
.team-marker circle { fill: var(--primary-text); stroke: var(--card); stroke-width: 1.5 }
.map .team-marker text { fill: var(--card); font-size: 11px; font-weight: 700 }
.spread { fill: var(--primary-text); fill-opacity: 0.1; stroke: var(--primary-text); stroke-opacity: 0.4 }
.station-list { display: grid; grid-template-columns: repeat(auto-fill, minmax(11rem, 1fr)); gap: 0.35rem; margin: 0; padding: 0; list-style: none; font-size: 0.8rem }
.station-list li { display: flex; align-items: center; gap: 0.4rem; margin: 0 }
.station-list .station-chip { width: 1.25rem; height: 1.25rem; border-radius: 0.3rem }

/* A column of work, with the map kept in view beside it. */
.beside-map { display: grid; gap: 2rem; align-items: start }
.map-pane { display: grid; gap: 0.5rem; margin: 0 }
.map-pane figcaption { color: var(--muted-foreground); font-size: 0.875rem; text-align: center }
@media (width >= 56rem) {
  .beside-map { grid-template-columns: minmax(0, 26rem) minmax(0, 1fr) }
  .beside-map > .map-pane { position: sticky; top: 4.5rem; max-width: calc(100dvh - 13rem); min-width: 24rem }
}

/* Setting an exercise */
.card :is(h2, h3) { font-size: 1.05rem }
.pair { display: grid; grid-template-columns: 1fr 1fr; gap: 0.75rem }
.grid-choice { align-items: end }
.positions { display: grid; grid-template-columns: auto 1fr 1fr; gap: 0.4rem 0.75rem; align-items: center }
.positions input, .pair input { width: 100% }
.positions > .row { flex-wrap: nowrap }
form:has(> .beside-map) { max-width: none }

/* An earlier draft is quoted above the form, with a line for each coordinate. */
form:has(> .beside-map) > div:not(.beside-map) > dl {
  display: grid; grid-template-columns: repeat(2, auto minmax(0, 1fr)); align-items: baseline; gap: 0.1rem 1rem; max-width: 36rem;
}
@media (width < 36rem) { form:has(> .beside-map) > div:not(.beside-map) > dl { grid-template-columns: auto minmax(0, 1fr) } }
form:has(> .beside-map) > div:not(.beside-map) > dl > * { margin: 0 }
form:has(> .beside-map) > div:not(.beside-map) button + button { margin-inline-start: 0.5rem }

/* The first screen */
.card-grid {
  display: grid; grid-template-columns: repeat(auto-fill, minmax(min(19rem, 100%), 1fr)); gap: 1rem;
  margin: 0; padding: 0; list-style: none;
}
.card-grid:empty { display: none }
.exercise-card { display: grid; gap: 0.4rem; height: 100%; color: inherit; text-decoration: none }
.exercise-card > * { margin: 0 }
.exercise-card:hover { border-color: var(--primary) }
.join-form { display: flex; flex-flow: row wrap; align-items: end; gap: 0.75rem; max-width: none }
.join-form > button { align-self: end }
.join-form > p { flex: 1 1 18rem; max-width: none; margin: 0; align-self: center; color: var(--muted-foreground) }
.join-form input { width: 11rem; font-family: ui-monospace, monospace; letter-spacing: 0.08em; text-transform: uppercase }

/* Running an exercise */
.lobby { display: grid; gap: 1rem }
@media (width >= 48rem) { .lobby { grid-template-columns: 21rem minmax(0, 1fr) } }
.lobby .stack, .team-card { align-content: start }
.join-code { color: var(--primary-text); font: 700 2.75rem/1.1 ui-monospace, monospace; white-space: nowrap }
.waiting, .places { margin: 0; padding: 0; list-style: none }
.waiting { display: flex; flex-wrap: wrap; gap: 0.4rem }
.waiting:empty { display: none }
.waiting li { display: flex; align-items: center; padding-inline-start: 0.75rem; border-radius: 1rem; background: var(--muted) }
.deal select { width: auto; flex: none }
.places { display: grid; gap: 0.35rem }
.places > li { display: flex; align-items: center; gap: 0.6rem; min-height: 2rem }
.places .name { flex: 1; min-width: 0 }
.owner-dialog { width: 28rem }
.owner-dialog button { max-width: 100%; white-space: normal }
.owner-dialog small { overflow-wrap: normal }  /* A long name beside it would squeeze it to a letter. */
.owner-dialog [role=listbox] { max-height: 16rem; overflow-y: auto }

/* A student's worksheet */
.briefing { max-width: 48rem; margin-bottom: 1.5rem; white-space: pre-line }
.seismogram { display: block; width: 100% }
.seismogram .delay { fill: var(--station); opacity: 0.1 }
.seismogram polyline { fill: none; stroke: var(--foreground); stroke-linejoin: round }
.seismogram line { stroke: var(--muted-foreground) }
.seismogram .arrival { stroke: var(--station); stroke-width: 1.5 }
.seismogram text { fill: var(--muted-foreground); font-size: 12px; text-anchor: middle }
.seismogram .wave { fill: var(--station); font-size: 14px; font-weight: 700 }
.givens { display: grid; grid-template-columns: auto 1fr; align-items: baseline; gap: 0.35rem 1rem; margin: 0 }
.givens dt { color: var(--muted-foreground) }
.givens dd { margin: 0; font-variant-numeric: tabular-nums }
.givens small { display: block }
.figure { font-size: 1.6rem; font-weight: 700 }
.distance-field { display: grid; grid-template-columns: minmax(0, 1fr) auto; align-items: end; gap: 0.5rem; margin: 0; padding: 0; border: 0 }
.distance-field .input { padding-inline-end: 0.75rem }
.distance-field .field-error { grid-column: 1 / -1; order: 1 }
.sent-distance .alert { flex: 1; margin: 0 }
.station-card form { gap: 0.5rem }

/* Comparing circles */
@media (width < 56rem) { .map-pane.leads { order: -1 } }
.roomy-zoom { padding-bottom: 1.5rem }  /* for its buttons, which would cover the axis */
.redo-alert, .own-earthquakes { max-width: none; margin-bottom: 1.5rem }
.map-pane.leads { container-type: inline-size }
.pickable { width: 100cqw; cursor: crosshair }  /* A zoomable frame would shrink the map to 300px. */
.circles > li { min-height: 2.5rem }
.fit { display: block; color: var(--muted-foreground) }
.radius { font-weight: 600; font-variant-numeric: tabular-nums; white-space: nowrap }
.radius del { color: var(--muted-foreground); font-weight: 400 }
.redo-news { font-size: 0.875rem }

/* Marks */
.email { display: block; color: var(--muted-foreground); font-weight: 400 }
.all-epicenters { max-width: 40rem; container-type: inline-size }
.all-epicenters .map { width: 100cqw }  /* as for .pickable */
.team-map p { margin: 0 }
.team-map { --gap: 0.5rem; align-content: start }
.team-map .map text:is(.tick, .axis) { font-size: 16px }

/* The welcome screen */
.welcome {
  display: grid; grid-template-columns: repeat(auto-fit, minmax(min(20rem, 100%), 1fr)); align-items: center;
  gap: 3rem; max-width: 60rem; min-height: 100dvh; margin-inline: auto; padding: 2rem 1.25rem;
}
.welcome > .stack > h1 { font-size: 2.5rem }
.welcome .lead { color: var(--muted-foreground); font-size: 1.15rem }
.triangulation { max-width: 22rem }
@media (width < 46rem) { .triangulation { display: none } .welcome { gap: 1.5rem; align-content: start } }

@import "stet/look";

@palette { color: #0f7480; gray: warm }

:root {
  --radius: 10px;
  --font-heading: ui-rounded, system-ui, sans-serif;
  --panel-width: 25rem;
  --least-scene: 160px;
  --small-title: 1.3rem;
  --water: #2ea6dd;
  --band: #c92f2f;
  --pressed: light-dark(#dff3fc, #123646);
  --sunny: light-dark(#ffeca8, #574510);
}

:root, body { background: light-dark(#fbf6ea, #11191b) }

/* ---- The page ---- */

/* The scene takes as much of the window as it can, with the hint below and the panel beside it.
   Once it's down to its least width, the panel gives way. */
main {
  --gutter: 1.75rem;
  display: grid;
  grid-template:
    "scene header" auto
    "scene panel" 1fr
    / minmax(var(--least-scene), calc((100dvh - 5.5rem) * 1.12))
    min(var(--panel-width), 100% - var(--least-scene) - var(--gutter));
  justify-content: center;
  gap: 0.5rem var(--gutter);
  max-width: none;
  padding: 1.25rem;
}

main > header { grid-area: header; display: grid; grid-template-columns: 1fr auto; align-items: center; gap: 0.25rem 0.6rem }
h1 { margin: 0; font-size: 1.6rem; font-weight: 800; color: var(--primary-text) }
h2 { font-size: 1.15rem }
h3 { font-size: 0.95rem }
.panel { grid-area: panel; min-width: 0; outline: none; container-type: inline-size }
.panel h2 { outline: none }
.scene { grid-area: scene; align-self: start; position: sticky; top: 1.25rem }
.next-trick { margin: 0.6rem 0 0; font-size: 0.85rem }
.toasts { --toasts-inset: auto auto 5.5rem 2rem }

canvas {
  display: block;
  width: 100%;
  height: auto;
  aspect-ratio: 560 / 500;
  border-radius: 18px;
  background: #1d6a72;
  box-shadow: 0 10px 30px rgb(3 38 44 / 0.25);
  cursor: grab;
  touch-action: none;
  user-select: none;
  -webkit-user-select: none;
  -webkit-tap-highlight-color: transparent;
}

canvas:active { cursor: grabbing }

/* ---- The page in smaller windows ---- */

@media (max-width: 60rem) {
  :root { --panel-width: 22rem }
}

/* Below this the scene and the panel no longer both fit, so the margins go first. */
@media (width < 580px) {
  h1 { font-size: var(--small-title) }
  main { --gutter: 0.5rem; padding: 0.5rem }
  .scene { top: 0.5rem }
}

/* On a phone, or with no room for the two side by side, the scene stays in view while the panel
   scrolls under it. */
@media (max-width: 60rem) and (orientation: portrait), (width < 480px) {
  :root {
    --scene-width: max(60dvh, var(--least-scene));
    /* This is the scene's height, so that a control that gets the focus scrolls clear of it. */
    scroll-padding-top: calc(min(100vw, var(--scene-width)) * 500 / 560 + 0.5rem);
  }

  main { display: flex; flex-direction: column; padding: 0.75rem }
  h1 { font-size: var(--small-title) }
  .scene { display: contents }
  .scene canvas { position: sticky; top: 0; z-index: 5; width: min(100%, var(--scene-width)); align-self: center }
  /* If the browser kept the hint in place as the panel grew, the buttons would go under the scene. */
  .next-trick { order: 1; margin: 0; overflow-anchor: none }
  /* At the foot of a phone, a toast would cover the chart's letters, and at the top left the bands. */
  .toasts { --toasts-inset: 0 0.75rem auto auto; max-width: 65vw }
}

/* Here a scene that stayed in view would leave no room for a control. */
@media (width < 480px) and (height < 320px) {
  :root { scroll-padding-top: 0 }
  .scene canvas { position: static }
}

/* ---- The three steps ---- */

.steps { grid-column: span 2; display: flex; gap: 0.4rem; margin: 0.25rem 0 0; padding: 0; list-style-position: inside }

.steps li {
  flex: 1;
  margin: 0;
  padding-top: 0.2rem;
  border-top: 4px solid var(--border);
  color: var(--muted-foreground);
}

.steps [aria-current=true] { border-color: var(--primary); color: var(--primary-text); font-weight: 700 }

/* ---- Any panel ---- */

.actions { display: flex; flex-wrap: wrap; gap: 0.5rem }
.actions > button { flex: 1 1 auto; min-height: 2.6rem }
.row:has(> .link) { --gap: 1.25rem }
.tight { --gap: 0.6rem }

/* ---- A table in a panel: the gauges, or a game's summary ---- */

.panel .panel-table { margin: 0; padding: 0; width: 100% }
.panel-table :is(td, th) { height: auto; padding: 0.1rem 0.4rem; white-space: nowrap }

/* The table sets its own widths inline, and those are too wide for the panel. */
.panel-table table { table-layout: auto; min-width: 0 !important; width: 100% !important }
.panel-table :is(th, col) { width: auto !important; min-width: 0 !important }

/* It mustn't need scrolling sideways, so it closes up. */
@container (width < 22rem) {
  .panel-table :is(td, th) { padding-inline: 0.15rem }
}

/* ---- Dipping ---- */

.swatches button { width: 2rem; height: 2rem; border-radius: 50% }
.swatches [aria-pressed=true] { box-shadow: 0 0 0 2px var(--background), 0 0 0 4px var(--primary) }

.coats { display: grid; grid-template-columns: repeat(3, 1fr); gap: 0.5rem }

.coats button {
  display: grid;
  justify-items: center;
  justify-content: center;
  gap: 0.1rem;
  padding: 0.6rem 0.2rem;
  border: 1px solid var(--border);
  border-radius: var(--radius);
  background: var(--card);
}

.coats [aria-pressed=true] { border-color: var(--water); background: var(--pressed) }
.coats strong { font-size: 0.8rem }
.coats strong::first-letter { text-transform: uppercase }
.coats small { display: flex; align-items: center; gap: 0.25rem; color: var(--muted-foreground) }

/* ---- Filling ---- */

.total { font-size: 1.7rem; font-weight: 800; font-variant-numeric: tabular-nums }

/* A second line grows into the gaps, so that it can't move the buttons between two presses. */
.panel .advice { min-height: 2lh; margin-block: -0.5lh; align-content: center }

/* ---- Squeezing ---- */

/* These five have to share one row on a phone. */
.moves { gap: 0.3rem }
.moves > button { padding-inline: 0.3rem }

.news { font-weight: 700; color: var(--primary-text) }

/* ---- The gauges ---- */

.gauges .name { text-transform: capitalize }
.gauges button { margin-inline-end: 0.2rem; padding-inline: 0.45rem }
.gauges .band[aria-pressed=true] { background: var(--band); color: white }

/* Where closing up isn't enough, the buttons wrap. */
.gauges td:has(button) { white-space: normal }

.share {
  min-width: 4.5rem;
  padding: 0.1rem 0.35rem;
  border-radius: 5px;
  background: linear-gradient(rgb(46 166 221 / 0.5) 0 0) no-repeat rgb(46 166 221 / 0.1);
  font-variant-numeric: tabular-nums;
}

@container (width < 22rem) {
  .share { min-width: 4em }
}

/* ---- The tricks ---- */

.tricks { display: grid; grid-template-columns: 1fr 1fr; gap: 0.15rem; margin: 0.25rem 0; padding: 0 }
.tricks li { display: flex; align-items: center; gap: 0.4rem; margin: 0; padding: 0 0.3rem; border-radius: 1rem }
.tricks .done { background: var(--sunny) }

/* ---- The chart ---- */

.hump { --ridge: #e09b12; margin: 0 }
.hump svg { display: block; width: 100% }
.hump figcaption { margin: 0 }
.hump text { font-size: 11px; text-anchor: middle; fill: var(--foreground) }
.hump .ground { fill: var(--sunny) }
.hump .ridge { fill: none; stroke: var(--ridge); stroke-width: 2; stroke-linejoin: round }
.hump .lane { stroke: var(--border) }
.hump .finish { stroke: var(--ridge); stroke-dasharray: 3 3 }
.hump .stem { stroke: var(--water) }
.hump .dot, .letter circle { fill: #1079ad }
.letter rect { fill: var(--band) }
.letter text { font-size: 13px; font-weight: 700; fill: white }
.letter .sealed { font-size: 11px; font-weight: 400; fill: var(--foreground); stroke: var(--background); stroke-width: 4; paint-order: stroke }

/* ---- The game ---- */

.game-form, .scoreboard { grid-column: span 2; display: flex; flex-wrap: wrap; align-items: center; gap: 0.25rem 0.5rem }
.game-form input { width: 8rem }
.game-form small { line-height: 1.1 }
.game-form :is(p, .about) { flex-basis: 100%; margin: 0 }
.scoreboard { justify-content: space-between }
.scoreboard p { display: flex; gap: 0.7rem; margin: 0; font-variant-numeric: tabular-nums }

.calls { display: grid; grid-template-columns: repeat(5, minmax(0, 1fr)); gap: 0.3rem }

.calls button {
  display: grid;
  align-content: start;
  justify-content: stretch;
  gap: 0.1rem;
  padding: 0.4rem 0;
  border: 2px solid var(--border);
  border-radius: var(--radius);
  background: var(--card);
  font-size: 0.8rem;
  text-align: center;
  opacity: 1;
}

.calls button:enabled { border-color: var(--primary) }
.calls .called { border-color: var(--water); background: var(--pressed) }
.calls .answer { background: var(--sunny) }
.calls .mark { font-weight: 700 }
.calls strong { text-transform: capitalize }
.calls span { display: block }
.calls .sealed { color: light-dark(#b32424, #ff9088) }
.panel .verdict { font-weight: 700; color: var(--primary-text) }
.panel .verdict.ruled { display: flex; align-items: center; gap: 0.3rem; padding-inline: 0.4rem; border-radius: 6px; color: white }
.verdict svg { stroke-width: 3.5 }

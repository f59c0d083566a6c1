@import "stet/look";

@palette { color: #b4502a; gray: warm }

:root {
  --font-heading: "Iowan Old Style", "Palatino Linotype", Palatino, Georgia, "Liberation Serif", serif;
  --font-size: 15px;
  --radius: 10px;
  --paper: light-dark(#faf3e7, #1d1714);
  --sheet: light-dark(#fffdf8, #28201c);
  --line: light-dark(#e7d9c3, #453830);
  --leaf: light-dark(#2f6b4a, #8fcba4);
  --gold: #f0ae2e;
}

body { background: var(--paper) }
h1, h2, h3 { font-family: var(--font-heading) }
h1, h2, h3, p { margin: 0 }

/* Anywhere on a slider, a finger that sets off sideways can't go on to scroll. */
input[type=range] { touch-action: pan-y pinch-zoom }

/* The frame */

.page { max-width: 84rem; margin-inline: auto; padding: 1.25rem clamp(1rem, 3vw, 2.5rem) 3rem }

.masthead { display: flex; flex-wrap: wrap; align-items: baseline; gap: 0.1rem 1.25rem }
.masthead h1 { font-size: 2.1rem; font-weight: 600; letter-spacing: -0.01em; color: var(--primary-text) }
.masthead p { color: var(--muted-foreground) }

.page > main {
  display: grid;
  grid-template: "stage steps" auto "stage panel" 1fr / minmax(0, 1.15fr) minmax(0, 1fr);
  align-items: start;
  gap: 0.75rem 2.5rem;
  margin-top: 1rem;
}

.steps { grid-area: steps; display: flex; gap: 0; border: 0; box-shadow: none; overflow: visible; counter-reset: step }

.steps [role=tab] {
  flex: 1;
  justify-content: center;
  gap: 0.45rem;
  height: auto;
  margin: 0;
  padding: 0.5rem 0.25rem;
  border: 0;
  border-bottom: 2px solid var(--line);
  box-shadow: none;
  counter-increment: step;
}

.steps [role=tab]::before {
  content: counter(step) / "";
  display: grid;
  place-items: center;
  width: 1.5rem;
  height: 1.5rem;
  border-radius: 50%;
  background: var(--line);
  font-size: 0.8rem;
}

.steps [aria-selected=true] { border-color: var(--primary) }
.steps [aria-selected=true]::before { background: var(--primary); color: var(--primary-foreground) }

/* The picture stays in view, at a size that leaves room for its controls. */
.stage {
  grid-area: stage;
  position: sticky;
  top: 0.5rem;
  width: min(100%, max(24rem, 100dvh - 13rem));
  margin: 0 auto;
}

.stage figcaption { display: grid; justify-items: center; gap: 0.6rem; margin-top: 0.25rem; text-align: center }

.time-of-day { display: flex; align-items: center; gap: 0.9rem; width: min(100%, 30rem) }
.time-of-day input { flex: 1; min-width: 0 }
.sundial { display: grid; line-height: 1.15; color: var(--foreground); font-variant-numeric: tabular-nums }
.sundial b { font-size: 1.1rem }
.sundial small { color: var(--muted-foreground) }

.toast { text-wrap: pretty }

.colophon { display: flex; align-items: center; justify-content: end; gap: 0.5rem; margin-top: 0.75rem }

/* The questions */

.panel {
  grid-area: panel;
  display: grid;
  grid-template-columns: minmax(0, 1fr);
  gap: 0.9rem;
  padding: clamp(1rem, 2.2vw, 1.75rem);
  background: var(--sheet);
  border: 1px solid var(--line);
  border-radius: 16px;
}

.panel h2 { font-size: 1.75rem; font-weight: 600 }
.panel h3 { font-size: 1.25rem; font-weight: 600 }
.lead { margin-top: -0.5rem; color: var(--muted-foreground) }

.question {
  display: grid;
  grid-template-columns: minmax(0, 1fr);
  gap: 0.55rem;
  padding-top: 0.9rem;
  border-top: 1px solid var(--line);
}

.question h3 + p { margin-top: -0.35rem }
.question > :is(button, select, .segmented) { justify-self: start; width: auto }

.amount { display: grid; grid-template-columns: 6.8rem minmax(0, 1fr) 5.6rem; align-items: center; gap: 0.2rem 0.75rem }
.amount input { min-width: 0; width: 100% }
.amount .input input { text-align: end; font-variant-numeric: tabular-nums }
.amount small { grid-column: 1 / -1; text-align: end }

/* A press that leaves a box can get its figure refused. Until that press ends, the complaint mustn't
   move the button that it's on, and the notice mustn't catch it. */
.complaint { animation: take-room 1ms }
main:active .complaint { animation-play-state: paused }
main:active ~ * .toasts, main:active ~ * .toasts * { pointer-events: none }

@keyframes take-room { from { position: absolute; opacity: 0 } }

.item { display: grid; gap: 0.4rem; padding: 0.6rem 0.8rem; background: var(--paper); border-radius: var(--radius) }
.item > .row:first-child { flex-wrap: nowrap }
.item .icon { flex: none }
.item select { width: auto }
.item .segmented { justify-self: start }

.next { justify-self: end; margin-top: 0.25rem }

.measure { display: grid; grid-template-columns: 1fr 1fr auto; align-items: end; gap: 0.75rem }
.measure > * { align-self: end; min-width: 0; margin: 0 }
.readings:empty { display: none }

@media (max-width: 56rem) {
  .page > main { grid-template: "steps" "stage" "panel" / minmax(0, 1fr) }
  .steps [role=tab] { flex-direction: column; gap: 0.15rem }
  .masthead h1 { font-size: 1.7rem }
  .stage { position: static; width: min(100%, 34rem) }
}

/* The picture. Its own colors are the same in light and dark, like a photograph's. */

.picture { display: block; width: 100%; user-select: none }
.picture text { text-anchor: middle; dominant-baseline: central }

.plaster { fill: #e9a078; stroke: #c97c55; stroke-width: 1 }
.wall-left .plaster, .wall-right .plaster { fill: #e3966e }
.dado { fill: #3f8f86 }
.door-surround { fill: #f8ead2 }
.door { fill: #2f4ea3 }
.coping { fill: #b85c38 }
.merlons { fill: none; stroke: #f2c3a0; stroke-width: 6; stroke-dasharray: 6 9 }
.wall-label { font-size: 21px; fill: var(--muted-foreground) }

.shade { fill: #33257f; opacity: 0.38; transition: opacity 0.4s }
.floor-shade { stroke: #33257f; stroke-width: 1 }
.night .shade { opacity: 0.68 }

.paver { fill: #fdecc4 }
.joint { fill: none; stroke: #ecd2a0; stroke-width: 1.5 }
.inlay { fill: #e6c088 }

.doorway {
  fill: #2f4ea31f;
  stroke: #2f4ea3;
  stroke-width: 1.25;
  stroke-dasharray: 5 4;
  vector-effect: non-scaling-stroke;
}

.basin { fill: #2c7f76 }
.water { fill: #8fd3d6; stroke: #f8ead2; stroke-width: 4 }
.ripple { fill: none; stroke: #e4f7f5; stroke-width: 1.5 }
.spout { fill: #fff }

.rug { fill: #a93a32; stroke: #f3d9a8; stroke-width: 5; stroke-dasharray: 3 3 }
.stool { fill: #f3d9a8; stroke: #c98a4b; stroke-width: 2 }
.tray { fill: #e0b040; stroke: #9a7018; stroke-width: 2 }
.seat text { font-size: 28px; font-weight: 700; fill: #5a3d08 }

.own-tree { pointer-events: none }
.own-tree :is(.crown, .limb) { vector-effect: non-scaling-stroke }
.own-tree .crown { fill: #3f8a4a66; stroke: #24603a; stroke-width: 2 }
.own-tree.bare .crown { fill: none; stroke: #6b4526; stroke-dasharray: 2 5 }
.own-tree .limb { fill: none; stroke: #6b4526; stroke-width: 2; stroke-linecap: round; opacity: 0.6 }
.trunk circle { fill: #6b4526; stroke: #f8ead2; stroke-width: 2 }
.trunk text { font-size: 19px; font-weight: 700; fill: #fff }

.arranging { touch-action: none }
.picture:not(.arranging) .seat text { display: none }
.arranging .seat { cursor: grab }

.compass circle { fill: var(--sheet); stroke: var(--line); stroke-width: 2 }
.compass .north { fill: #c2452d }
.compass .south { fill: #b9a98f }
.compass text { font-size: 20px; font-weight: 700; fill: var(--foreground) }

.sun rect { fill: var(--gold) }
.sun circle { fill: #ffe08a }

.tape line { stroke: #ffd23f; stroke-width: 12; vector-effect: non-scaling-stroke }
.tape .ticks { stroke: #4a3410; stroke-width: 5; stroke-dasharray: 1 6 }

.tag rect { fill: #fffdf8; stroke: #4a3410; stroke-width: 1.5 }
.tag text { font-size: 23px; font-weight: 700; fill: #33240c }

/* Hours of sun */

.hours-0 { --tile: #2e2a66; --on-tile: #fff }
.hours-1 { --tile: #4c3a85; --on-tile: #fff }
.hours-2 { --tile: #74468f; --on-tile: #fff }
.hours-3 { --tile: #a04f89; --on-tile: #fff }
.hours-4 { --tile: #d4687a; --on-tile: #1f1206 }
.hours-5 { --tile: #e8825f; --on-tile: #1f1206 }
.hours-6 { --tile: #f4a04b; --on-tile: #1f1206 }
.hours-7 { --tile: #f9bf48; --on-tile: #1f1206 }
.hours-8 { --tile: #fbdc67; --on-tile: #1f1206 }
.hours-9 { --tile: #fff3ae; --on-tile: #1f1206 }

.mosaic path { fill: var(--tile); stroke: #fff3; stroke-width: 0.75; vector-effect: non-scaling-stroke }
.pickable { cursor: crosshair }
.pickable .wall .plaster { fill: #ecd9c0; stroke: #d9bf9f }
.pickable .doorway { fill: none; stroke: #fff }
.pickable .own-tree .crown { fill: none; stroke: #c9f2c4 }
.pickable .own-tree .limb { display: none }
.probe circle { fill: #1f1206; stroke: #fff; stroke-width: 2.5; vector-effect: non-scaling-stroke }

.legend { width: min(100%, 24rem) }
.legend ol { display: flex; margin: 0; padding: 0; list-style: none; border-radius: 6px; overflow: hidden }
.legend li { flex: 1; margin: 0; padding-block: 0.15rem; font-size: 0.8rem }
.legend li, .swatch { background: var(--tile); color: var(--on-tile) }
.swatch { display: inline-block; min-width: 3.4rem; padding: 0.1rem 0.4rem; border-radius: 6px; text-align: center }

.corners button[aria-pressed=true] { font-weight: 700; background: none }
.corners button { text-decoration-color: var(--line) }
.panel tr { --row-background: var(--sheet) }
.corners td { padding-block: 0.3rem }

.year { font-size: 0.85rem; font-variant-numeric: tabular-nums }
.year ol { display: grid; gap: 2px; margin: 0; padding: 0; list-style: none }
.year li { display: grid; grid-template-columns: 2.4rem minmax(0, 1fr) 3.2rem; align-items: center; margin: 0; line-height: 1.1 }
.year li b { text-align: end }
.year svg { width: 100%; height: 1rem; background: var(--paper); border-radius: 3px }
.year .shaded { fill: light-dark(#b5a9d3, #4c3a85) }
.year .sunny { fill: var(--gold) }
.year .axis { display: flex; justify-content: space-evenly; margin: 0 3.2rem 0.2rem 2.4rem; color: var(--muted-foreground) }
.year .axis span { display: flex; justify-content: center; width: 0 }

/* Plants */

.foliage .pot { fill: #c9693d; stroke: #9d4a27; stroke-width: 8 }
.foliage .depths { fill: color-mix(in oklab, currentColor 70%, #06200f); opacity: 0.85 }
.foliage .leaves { fill: currentColor; stroke: #06200f55; stroke-width: 0.7 }
.foliage .layer-0 { fill: color-mix(in oklab, currentColor 85%, #06200f) }
.foliage .layer-2 { fill: color-mix(in oklab, currentColor 78%, #f6ffcf) }
.foliage .bloom { stroke: #0003; stroke-width: 1 }

.grown .reach { fill: #1c2a141f; stroke: transparent; stroke-width: 3; vector-effect: non-scaling-stroke }
.grown.pointed .reach { fill: #fff8; stroke: #fff }

@media (prefers-reduced-motion: no-preference) {
  .sprout { animation: sprout 0.9s cubic-bezier(0.2, 0.9, 0.3, 1) }
}

@keyframes sprout { from { transform: scale(0.1) rotate(-50deg) } }

.marker { pointer-events: none }
.marker circle { fill: #fffdf8; stroke: #24402c; stroke-width: 2 }
.marker text { font-size: 21px; font-weight: 700; fill: #24402c }

.status:is(.shadow-status, .bearing-status) { display: flex; white-space: normal }

.water-use { display: grid; gap: 0.35rem }
.water-use p, .place, .pour { display: flex; align-items: baseline; gap: 0.4rem }
:is(.water-use, .place, .pour) svg { flex: none; translate: 0 0.15em }
.water-use div { display: flex; height: 0.6rem; background: var(--line); border-radius: 1rem; overflow: hidden }
.water-use div span { background: #3d9aa8; box-shadow: inset -2px 0 var(--sheet) }
.water-use div .pointed { background: #2f4ea3 }
.each-watering { margin-top: -0.4rem }

.plants { display: grid; gap: 0.6rem; margin: 0; padding: 0; list-style: none; outline: none }

.plant {
  display: grid;
  grid-template-columns: 4.6rem minmax(0, 1fr);
  gap: 0.35rem 0.9rem;
  margin: 0;
  padding: 0.85rem 0.9rem 0.5rem;
  background: var(--paper);
  border: 1px solid transparent;
  border-radius: 12px;
}

.plant.pointed { border-color: var(--leaf) }
.plant > * { grid-column: 2 }
.plant header, .plant footer { display: flex; flex-wrap: wrap; align-items: baseline; gap: 0 0.6rem; margin: 0 }
.plant footer { justify-content: space-between; padding-bottom: 0.25rem }
.plant .portrait { position: relative; grid-area: 1 / 1 / span 3; align-self: start }
.place b, .place svg { color: var(--leaf) }
.pour { color: light-dark(#1f6a76, #7fcbd6) }
.plant .tip { font-size: 0.9rem; color: var(--primary-text) }
.thumbnail { display: block; width: 100% }

.numeral {
  position: absolute;
  inset: -0.25rem auto auto -0.25rem;
  display: grid;
  place-items: center;
  width: 1.5rem;
  height: 1.5rem;
  border: 1.5px solid #24402c;
  border-radius: 50%;
  background: #fffdf8;
  color: #24402c;
  font-size: 0.85rem;
  font-weight: 700;
}

.gauges { display: grid; grid-template-columns: repeat(auto-fit, minmax(7rem, 1fr)); gap: 0.4rem 1.25rem; font-size: 0.9rem }
.gauge { display: grid; grid-template-rows: 1fr auto auto; line-height: 1.25 }
.gauge b, .figure { white-space: nowrap }
.gauge div { position: relative; height: 0.35rem; margin-block: 0.3rem; background: var(--line); border-radius: 1rem }
.gauge div span { position: absolute; height: 100%; border-radius: 1rem }
.gauge .range { background: light-dark(#9cc5a5, #4d7d5c) }
.gauge div .gets { top: 50%; height: 0.75rem; margin-inline: -0.375rem; translate: 0 -50%; background: var(--gold); border: 1.5px solid #6b4a08 }

.plant-list td { padding-block: 0.35rem; white-space: normal }
.plant-list th:first-child { width: 56% }
.entry { display: grid; grid-template-columns: 2.1rem minmax(0, 1fr); align-items: center; gap: 0.6rem; line-height: 1.25 }
.entry small { display: block }
.standing { display: flex; align-items: center; justify-content: space-between; gap: 0.25rem; font-size: 0.9rem; line-height: 1.2 }
.standing button { flex: none }
.standing.chosen span { color: var(--leaf); font-weight: 700 }
.standing [aria-pressed=true] svg { color: #cf2f35; fill: currentColor }

@media (max-width: 36rem) {
  .wall-label { font-size: 29px }
  .tag > *, .marker > *, .trunk > * { scale: 1.45 }
  .corners :is(td, th) { padding-inline: 0.15rem }
  .corners button { font-size: 0.9rem }
  .year .axis span:nth-child(even) { visibility: hidden }
  .amount { grid-template-columns: 6.4rem minmax(0, 1fr) 5rem; gap: 0.2rem 0.5rem }
  .measure { grid-template-columns: 1fr 1fr }
  .plant { grid-template-columns: 3.2rem minmax(0, 1fr); column-gap: 0.7rem }
  .plant .portrait { grid-row: 1 / span 3 }
  .plant :is(.reason, .gauges, .shade-note, .tip, footer) { grid-column: 1 / -1 }
}

@media print {
  body { background: none }
  .page { print-color-adjust: exact }
  .page > main { display: block }
  .stage { position: static; width: 13cm }
  .panel { padding: 0; border: 0; background: none }
  .plant { break-inside: avoid }
  .steps, .next, .masthead p, .stage figcaption, .page .screen-only { display: none }
}

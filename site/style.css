@import "stet/look";

@palette { color: #b4531b; gray: warm; buttons: ink }

:root {
  --font-heading: "Iowan Old Style", "Palatino Linotype", Palatino, Georgia, serif;
  --radius: 10px;
  --ink: #191613;
  --faint-ink: #62574a;
  --line: #d3c7b2;
  --copper: #b4531b;
}

body {
  min-height: 100svh;
  color: var(--ink);
  background: radial-gradient(circle at 30% 25%, #f8f2e6, #e7dcc8);
}

.page {
  background: none;
  max-width: 110rem;
  margin: 0 auto;
  padding: 0 2rem;
}

.page > header {
  position: relative;
  z-index: 1;
  display: flex;
  flex-wrap: wrap;
  align-items: center;
  gap: 0.25rem 1rem;
  min-height: 4rem;
}

h1 { margin: 0 auto 0 0; font-size: 1.45rem; font-style: italic }

.page nav { display: flex; gap: 0.4rem }

nav button {
  position: relative;
  display: grid;
  place-items: center;
  width: 2.1rem;
  min-width: 0;
  min-height: 0;
  aspect-ratio: 1;
  border: 1px solid #b9ab93;
  border-radius: 50%;
  font-size: 0.85rem;
  font-weight: 700;
}

nav button:hover { background: #fffaf0 }
:is(nav button, .medal):is(.solved, .starred) { border-color: #cf9620; background: radial-gradient(circle at 35% 30%, #fff0b3, #f5b524) }
nav button[aria-current=true] { border-color: var(--ink); box-shadow: 0 0 0 2px var(--ink) }
nav button.starred::after { content: "★"; position: absolute; inset: -0.55rem -0.3rem auto auto; color: var(--copper) }

main {
  display: grid;
  grid-template: "stage title" auto "stage panel" 1fr / minmax(0, 1fr) 21rem;
  gap: 1rem 2rem;
}

main > hgroup { grid-area: title; margin-top: 0.75rem }
main > hgroup h2 { margin: 0; font-family: var(--font-heading); font-size: 2rem; line-height: 1.15; overflow-wrap: anywhere }
main > hgroup p { margin: 0.3rem 0 0; color: var(--faint-ink) }

/* The stage has the camera's proportions, and is as large as the window allows. Its top is only
   headroom for the tallest spikes, so that tucks under the header. */
.stage {
  grid-area: stage;
  place-self: start center;
  position: relative;
  width: min(100%, max(24rem, (100svh - 1.5rem) * 2200 / 2000));
  margin-top: -3rem;
  user-select: none;
  container-type: inline-size;
}

canvas {
  display: block;
  width: 100%;
  aspect-ratio: 2200 / 2000;
  touch-action: none;
  cursor: crosshair;
}

canvas.arranging { cursor: pointer }

.panel { grid-area: panel; display: flex; flex-direction: column; gap: 0.9rem; padding-bottom: 1rem }
.panel p { margin: 0 }

.switch {
  min-height: 3.25rem;
  border: none;
  border-radius: 2rem;
  color: #fff8ec;
  background: linear-gradient(#3b3733, #0d0c0b);
  font-size: 1.1rem;
}

.switch.on { background: linear-gradient(#c4622a, #96400f); box-shadow: 0 0 1.5rem #f08a3c80 }
.switch:hover:enabled { filter: brightness(1.2) }

.tools { display: grid; grid-auto-flow: column; grid-auto-columns: 1fr }
.tools button { flex-direction: column; gap: 0.2rem; height: auto; padding: 0.45rem 0; font-size: 0.75rem }
.tools [aria-pressed=true] { background: #ffd970 }
.page .ghost:hover:enabled:not([aria-pressed=true]) { background: #fffaf0 }
.tools svg { width: 1.2rem; height: 1.2rem }

.spool p, .gauge p { display: flex; justify-content: space-between; margin-bottom: 0.3rem }
.panel b { font-variant-numeric: tabular-nums }

.bar { position: relative; height: 0.5rem; border-radius: 1rem; background: var(--line) }
.bar .fill { height: 100%; border-radius: inherit; background: var(--tone, var(--copper)) }

.notch { position: absolute; top: -0.25rem; width: 2px; height: 1rem; background: var(--ink) }

.gauge { --tone: #8b8172 }
.gauge.bead.passed { --tone: #e19a0a }
.gauge.boat { --tone: #2f8483 }
.gauge.boat.passed { --tone: #c8321f }
.gauge small { display: block; margin: 0.25rem 0 0 33.3%; color: var(--faint-ink); text-align: center }

.spool .records { margin: 0.35rem 0 0; color: var(--faint-ink) }
.spool button { display: flex; margin: 0.35rem 0 0 auto; border: 1px solid #b9ab93 }

.invitation { display: grid; gap: 0.6rem; padding: 1rem; border-radius: var(--radius); background: #ffd970 }
.invitation h3 { margin: 0; font-family: var(--font-heading); font-size: 1.4rem }
.panel .primary { min-height: 2.75rem; border-radius: 2rem; font-size: 1rem }

.coach { display: grid; gap: 0.6rem; padding: 0.8rem 1rem; border-radius: var(--radius); background: #fffaf0b0 }
.coach.won { background: #ffd970; box-shadow: 0 0 2rem #ffc23a90 }
.coach.won [role=status] { font-weight: 700 }

.panel .copy { align-self: center; border: 1px solid #b9ab93 }

.toolbox { display: grid; gap: 0.4rem }
.toolbox .purpose { color: var(--faint-ink); font-size: 0.8rem; text-align: center }
.toolbox .refusal { text-align: center }
.toolbox .actions { display: flex; flex-wrap: wrap; justify-content: center; gap: 0.4rem }
.toolbox .actions button { gap: 0.25rem; padding-inline: 0.4rem; border: 1px solid #b9ab93 }

.picker { display: flex; width: 100%; padding: 3px; border: 1px solid #b9ab93; border-radius: 2rem; background: none }
.picker button { flex: 1 1 auto; gap: 0.3rem; min-height: 2.25rem; padding: 0; border-radius: 2rem; color: var(--ink); font-weight: 700 }
.picker button:hover { background: #fffaf0 }
.picker button[aria-pressed=true] { background: #ffd970; box-shadow: 0 0 0 2px var(--ink) }
.picker small { color: var(--faint-ink); font-weight: 400 }

.settings { display: grid; grid-template-columns: minmax(0, 1fr) 6.25rem 4.5rem; gap: 0.5rem }
.settings label { font-size: 0.8rem; white-space: nowrap }
.settings .refusal { grid-column: 1 / -1 }
.settings input { width: 100%; min-width: 0; border-color: #b9ab93; background: #fffaf0; font-size: 1rem }
.refusal { color: #a82513; font-weight: 700 }

dialog.help { width: 50rem; max-width: calc(100vw - 2rem) }
.help h2 { font-family: var(--font-heading); font-size: 1.6rem; outline: none }

dialog.sharing { width: 38rem; max-width: calc(100vw - 2rem) }
dialog h2 { overflow-wrap: anywhere }
.sharing h2 { font-family: var(--font-heading); font-size: 1.6rem; outline: none }
.sharing input { width: 100%; font-family: ui-monospace, monospace; font-size: 1rem; text-overflow: ellipsis }
.sharing footer { display: flex; align-items: center; justify-content: end; gap: 1rem }
.sharing footer p { display: flex; align-items: center; gap: 0.4rem; margin: 0 auto 0 0; font-weight: 700 }

.collection { outline: none }
.collection li { display: grid; grid-template-columns: auto minmax(0, 1fr) auto; align-items: center; gap: 0.4rem 0.75rem }
.collection small { white-space: normal }
.collection .about { overflow-wrap: anywhere }
.collection .actions { display: flex; flex-wrap: wrap; justify-content: end; gap: 0.2rem }
.collection button { padding-inline: 0.5rem }
.medal { display: grid; place-items: center; width: 2.1rem; aspect-ratio: 1; border: 1px solid #b9ab93; border-radius: 50%; color: var(--copper); font-size: 1.2rem; line-height: 1 }

.sparks { position: absolute; inset: 0; width: 100%; height: 100%; pointer-events: none; will-change: transform }
.sparks polyline { fill: none; stroke-linecap: round; stroke-linejoin: round }
.sparks .moving { stroke: #fff0d0; stroke-width: 9; stroke-dasharray: 10 150; animation: flow 0.9s linear infinite }
.sparks.backward .moving { animation-direction: reverse }

@keyframes flow { to { stroke-dashoffset: -160 } }
@media (prefers-reduced-motion: reduce) { .sparks .moving { animation: none } }

.tags { position: absolute; inset: 0; pointer-events: none; font-size: max(0.62rem, 1.5cqw) }

/* layout.stet works out a tag's size from this padding and line height. */
.tag {
  position: absolute;
  translate: -50% -50%;
  padding: 0 0.5em;
  border-radius: 1em;
  background: #000c;
  font-weight: 700;
  font-variant-numeric: tabular-nums;
  line-height: 1.45;
  white-space: nowrap;
}

.tag .needed { font-weight: 400 }
.tag.bead { color: #ffd37a }
.tag.bead.passed { color: #2a1a00; background: #ffc93f }
.tag.boat { color: #a9e4e2 }
.tag.boat.passed { color: #fff; background: #c8321f }
.tag.coil { color: var(--ink); background: #f4f1ea }
.tag.sign { padding: 0.15em 0.7em; color: #2a1204; background: #ffc79a }

/* The header tightens, so that its buttons stay on the title's row. */
@media (max-width: 72rem) {
  h1 { flex: 1 1 0; font-size: 1.15rem }
  .page nav { gap: 0.2rem }
  .page > header { column-gap: 0.2rem }
  .page > header > button { gap: 0.3rem; padding-inline: 0.3rem; font-size: 0.85rem }
  .page > header .rest { display: none }
}

@media (max-width: 56rem) {
  .page { padding: 0 1rem }
  h1 { padding: 0.6rem 0 }
  .page nav { order: 1; justify-content: space-between; width: 100%; min-width: 0 }
  nav button { flex: 0 1 2.4rem; width: 0 }
  .coach, .invitation, .left-behind { order: -1 }
  .toolbox, .switch, .tools { order: -2 }
  main { grid-template: "title" "stage" "panel" / minmax(0, 1fr); gap: 0.5rem }
  main > hgroup h2 { font-size: 1.5rem }
  .stage { width: min(100% + 2rem, 95svh * 2200 / 2000); margin: -1.25rem -1rem 0 }
}

@media (max-width: 36rem) {
  .collection li { grid-template-columns: auto minmax(0, 1fr) }
  .collection .actions { grid-column: 1 / -1 }
}

@media (max-width: 24rem) {
  h1 { font-size: 1rem }
  :is(.page > header > button, .actions) svg { display: none }
}

@import "stet/look";

@palette { color: #b8431f; gray: warm; buttons: ink }

:root {
  --font-heading: "Iowan Old Style", "Palatino Linotype", Palatino, Georgia, "Liberation Serif", serif;
  /* These have to show up on both the dark paper and the light. */
  --blade: #f0642f;
  --hinge: #14a3a8;
  --refused: #ee4460;
}

/* The frame */

.app { display: flex; flex-direction: column; height: 100dvh; min-height: 32rem }

.masthead {
  display: flex;
  flex-wrap: wrap;
  align-items: center;
  gap: 0.5rem 1.5rem;
  padding: 0.6rem 1rem;
  border-bottom: 1px solid var(--border);
}
.masthead h1 { margin: 0; font-size: 1.4rem; white-space: nowrap }
.masthead [role="tablist"] { margin: 0; border: none; box-shadow: none }
.masthead h1 em { font-weight: 400 }
.masthead h1 img { display: inline; width: 2rem; margin-right: 0.5rem; vertical-align: -0.55rem }

.screen, .workshop { display: flex; flex: 1; min-width: 0; min-height: 0; margin: 0; padding: 0 }
.bench { position: relative; display: flex; flex: 1; flex-direction: column; min-width: 0 }

.help ol { padding-left: 1.3rem }

/* The table */

#stage {
  flex: 1 1 0;
  width: 100%;
  min-height: 0;
  cursor: crosshair;
  touch-action: none;
  user-select: none;
  outline: none;
}
#stage.adjusting { cursor: default }
#stage.adjusting .piece:not([data-piece="0"]) { cursor: pointer }
#stage:focus-visible { outline: 2px solid var(--blade); outline-offset: -2px }

.corner { position: absolute; top: 0.75rem; display: flex; gap: 0.4rem; background: none }
.corner.left { left: 0.75rem }
.corner.right { right: 0.75rem }

.line {
  fill: none;
  stroke-width: 2.5px;
  stroke-linecap: round;
  stroke-linejoin: round;
  vector-effect: non-scaling-stroke;
}
.door {
  fill: color-mix(in srgb, currentColor 72%, white);
  filter: drop-shadow(2px 4px 3px rgb(0 0 0 / 0.45));
}
.reflection { fill: var(--blade); opacity: 0.3 }
.hinge { stroke: var(--hinge); stroke-width: 3.5px }
.draft, .cursor { stroke: var(--blade) }
.echo { stroke: var(--blade); opacity: 0.5 }
.pin { fill: white; stroke: var(--blade); stroke-width: 0.8 }
.hint { fill: #b8431f; font: italic 7.5px var(--font-heading); text-anchor: end }
.hint path { stroke: var(--blade); stroke-width: 3px; stroke-dasharray: 0 8 }
.chosen { stroke: var(--blade) }
.gap { stroke: var(--blade); stroke-width: 2px; stroke-dasharray: 1 5 }
.refused { stroke: var(--refused); stroke-dasharray: 7 7 }
.picked { fill: var(--blade); fill-opacity: 0.35; stroke: var(--blade); cursor: move }
.handle { fill: white; stroke: var(--blade); cursor: grab; transform-box: fill-box; transform-origin: center }
.handle:focus { outline: none }
.handle:focus-visible { fill: var(--hinge); stroke-width: 5px }
.size {
  fill: #1c1a1f;
  stroke: white;
  stroke-width: 0.3em;
  stroke-linejoin: round;
  paint-order: stroke;
  font-weight: 600;
  text-anchor: middle;
  dominant-baseline: central;
  pointer-events: none;
  transform-box: fill-box;
  transform-origin: center;
}
.at-fault { stroke: var(--refused); stroke-width: 4px }
.blamed { stroke: var(--hinge); stroke-width: 5px }

/* Its height is fixed, so that a longer message never moves the sheet under the pointer. */
.coach {
  display: flex;
  align-items: center;
  gap: 0.8rem;
  height: 4.5rem;
  padding: 0 1.25rem;
  overflow-y: auto;
  border-top: 1px solid var(--border);
}
.coach > svg { flex: none; width: 1.4rem; height: 1.4rem; color: var(--primary-text) }
.coach p { display: grid; flex: 1; margin: 0; line-height: 1.35 }
.coach span { color: var(--muted-foreground) }
.coach.refusing { background: color-mix(in srgb, var(--refused) 12%, var(--background)) }
.coach.refusing span { color: inherit }

/* The side panels */

.panel {
  display: flex;
  flex: none;
  flex-direction: column;
  gap: 1.4rem;
  padding: 1rem;
  overflow-y: auto;
}
.panel section { display: grid; gap: 0.6rem }
.panel h2 { margin: 0; font-size: 1.1rem }
.panel p { margin: 0 }
.toolbox { width: 16.5rem; border-right: 1px solid var(--border) }

.choices { display: grid; grid-template-columns: repeat(3, minmax(0, 1fr)); gap: 0.4rem }
.choices.tools { grid-template-columns: repeat(4, minmax(0, 1fr)); gap: 0.25rem }
.choices.tools button { font-size: 0.72rem }
.choices button {
  flex-direction: column;
  gap: 0.3rem;
  height: auto;
  padding: 0.6rem 0 0.45rem;
  font-size: 0.8rem;
}
.choices svg { width: 1.4rem; height: 1.4rem }
.choices [aria-pressed="true"] { background: var(--foreground); color: var(--background) }

.sizes { display: grid; grid-template-columns: repeat(2, minmax(0, 1fr)); gap: 0.6rem }
.sizes input { min-width: 0 }

.swatches { display: flex; gap: 0.6rem }
.swatches button { width: 2.3rem; height: 2.3rem; padding: 0; border-radius: 50% }
.swatches svg { width: 100%; height: 100%; border-radius: 50%; box-shadow: 0 0 0 1px var(--border) }
.swatches [aria-pressed="true"] svg {
  box-shadow: 0 0 0 2px var(--background), 0 0 0 4px var(--foreground);
}

.inventory { width: 18.75rem; border-left: 1px solid var(--border) }
/* Both buttons have to fit beside the heading, even with a scroll bar. */
.inventory header { --gap: 0.1rem }
.inventory header button { padding-inline: 0.4rem }
.inventory small { display: block; color: var(--muted-foreground) }

.bar { height: 1.1rem; overflow: hidden; border: 1px solid var(--muted-foreground); border-radius: 3px }
.bar div { height: 100%; transition: width 0.7s }

.offcuts, .collisions { display: grid; margin: 0; padding: 0; line-height: 1.3; list-style: none }
.collisions { gap: 0.5rem }
.collisions li { margin: 0; padding-left: 0.6rem; border-left: 4px solid #ffb81f }
.offcuts li {
  display: flex;
  align-items: center;
  gap: 0.7rem;
  margin: 0 -0.4rem;
  padding: 0.3rem 0.4rem;
  border-radius: var(--radius);
}
.offcuts .pick { display: flex; flex: 1; align-items: center; gap: 0.7rem; text-align: start }
.offcuts li:has([aria-pressed="true"]) { box-shadow: inset 0 0 0 2px var(--blade) }
.offcuts li:hover { background: var(--muted) }
.offcuts li > svg, .offcuts .pick > svg { flex: none; width: 2.6rem; height: 2.6rem; padding: 0.3rem; border-radius: 4px }
.offcuts p { flex: 1 }

.gallery { display: grid; grid-template-columns: 1fr 1fr; gap: 0.6rem }
.gallery button { display: grid; gap: 0.2rem; font-size: 0.85rem; text-align: center }
.gallery svg { width: 100%; height: auto; border: 1px solid var(--border); border-radius: var(--radius) }
.gallery button:hover svg { border-color: var(--foreground) }

/* The cutting guide */

.lectern { flex: 1; min-width: 0; padding: 1rem; overflow-y: auto; background: var(--muted) }
.lectern > button { display: flex; margin: 0 max(0px, 50% - 36rem) 0.75rem auto }

.guide {
  display: flex;
  flex-wrap: wrap;
  align-items: end;
  gap: 1rem 2rem;
  max-width: 72rem;
  margin: auto;
  padding: clamp(1rem, 3vw, 2rem);
  background: white;
  color: #111;
  box-shadow: 0 2px 12px rgb(0 0 0 / 0.12);
}
.guide > :not(figure) { flex-basis: 100% }
.guide h2 { margin: 0 0 0.4rem; font: 700 1.7rem var(--font-heading) }
.guide header p { max-width: 46rem }
.guide figure { max-width: 100%; margin: 0; break-inside: avoid }
.guide svg { max-width: 100%; height: auto }
.guide figcaption { color: #555; text-align: center }
.guide .finished { flex: 1 1 20rem; max-width: 130mm }
.guide ol { columns: 24rem; column-gap: 3rem; padding-left: 2rem }
.guide li { margin: 0; padding: 0.15rem 0; break-inside: avoid }
.guide li::marker { color: #b8431f; font-weight: 700 }

/* Smaller screens, and paper */

/* The table comes first, and the panels follow it. */
@media screen and (max-width: 66rem) {
  .app { height: auto; min-height: 100dvh }
  .workshop { flex-wrap: wrap; align-content: start }
  .bench { flex-basis: 100%; order: -1 }
  #stage { flex: none; height: min(100vw + 4rem, 100svh - 9rem); min-height: 16rem }
  .coach { border-bottom: 1px solid var(--border) }
  .panel { flex: 1 1 18rem; border: none }
  .gallery { grid-template-columns: repeat(4, 1fr) }
}

@media screen and (max-width: 40rem) {
  .masthead { gap: 0.2rem 1rem; padding: 0.5rem }
  .masthead h1 { font-size: 1.25rem }
  .masthead > .row { --gap: 0.25rem; flex: 1 1 100%; justify-content: space-between }
  .masthead > .row > button { padding-inline: 0.5rem; font-size: 0.85rem }
  .hint { font-size: 10px }
  .handle { scale: 1.7 }
  .size { scale: 1.3 }
  .coach { height: 6.5rem; padding: 0 0.8rem; font-size: 0.9rem }
}

@media print {
  .masthead, .lectern > button, .panel, .corner, .coach, .hint, .picked, .handle, .size { display: none }
  .app:has(.guide), .screen:has(.guide) { display: block; height: auto }
  .lectern, .guide { padding: 0; overflow: visible; background: none; box-shadow: none }
}

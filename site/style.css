@import "stet/look";

@palette { color: #f2b441; gray: cool }

:root {
  --font-heading: "Iowan Old Style", "Palatino Linotype", Palatino, Georgia, "Liberation Serif", serif;
  --night: #0d1017;
  --panel: #191e2b;
  --line: #2c3447;
  --faint: #9aa4ba;
  --small: #f4ecd9;
  --tall: #ffc247;
  --deep: #5fe0cf;
  --hurt: #ff7a6b;
}

html, body { background: var(--night) }

[data-shape=small] { color: var(--small) }
[data-shape=tall] { color: var(--tall) }
[data-shape=deep] { color: var(--deep) }
.damaged { color: var(--hurt) }

/* The frame: a header, the canvas with all the room that's left, and the helm. A longer header,
   hint or advice takes its room from the canvas, so that no key moves. */

#game {
  display: grid;
  grid-template: auto minmax(8rem, 1fr) auto / minmax(0, 1fr);
  min-height: 100dvh;
  background: var(--night);
  color: var(--small);
  outline: none;
}

#game > header {
  display: flex;
  flex-wrap: wrap;
  align-items: center;
  justify-content: space-between;
  gap: .4rem 1rem;
  padding: .55rem 1.25rem;
}

h1, h2, h3 { font-family: var(--font-heading) }
h1 { font-size: 1.3rem; line-height: 1.2; color: inherit }
hgroup { display: flex; flex-flow: row wrap; gap: 0 .6em }
hgroup h1 { width: 100% }
hgroup .stars { font-size: inherit; line-height: 1 }
#game > header hgroup p { margin: 0; font-size: .85rem; color: var(--faint) }

/* Its own pixels mustn't set its size, or it could grow but never shrink. */
canvas { width: 100%; height: 0; min-height: 100% }

.gauges { display: flex; gap: 1.25rem; margin: 0; text-align: center }
.gauges div { min-width: 3.4rem }
.gauges dt { font-size: .68rem; letter-spacing: .08em; text-transform: uppercase; color: var(--faint) }
.gauges dd { margin: 0; font-size: 1.2rem; font-weight: 700; line-height: 1.2; font-variant-numeric: tabular-nums }

hgroup, .tools { flex: 1 1 0 }
.tools { display: flex; justify-content: end }

@media (max-width: 60rem) {
  #game > header { padding: .4rem .75rem; gap: .2rem }
  h1 { font-size: min(1.05rem, 3.9vw) }
  .tools { flex: none }
  .gauges { order: 1; flex-basis: 100%; justify-content: space-around; gap: 0 }
  .gauges dd { font-size: 1rem }
}

/* The helm */

.helm {
  display: grid;
  grid-template-columns: minmax(0, 1fr);
  justify-items: center;
  align-content: start;
  gap: .5rem;
  min-height: 14.9rem;
  padding: .7rem .5rem;
}

.helm:has(.keyboard) { align-content: end }

.logbook {
  display: flex;
  flex-wrap: wrap;
  justify-content: center;
  gap: 0 .9rem;
  min-height: 1.5rem;
  margin: 0;
  padding: 0;
  list-style: none;
  text-align: center;
  font: italic 1.05rem/1.5rem var(--font-heading);
}

.hint b { color: #a9e892; font-style: normal }
.logbook li { margin: 0 }
.logbook small { font: .7rem/1 var(--font-sans); color: var(--faint) }

/* It may quote a draft of any length. */
.advice { min-height: 1.6rem; max-height: 5lh; overflow-y: auto; margin: 0; font-size: 1.05rem; text-align: center; overflow-wrap: anywhere }
.advice.ready { color: #a9e892 }
.advice.gentle { color: #a5d3f0 }
.advice.trouble { color: var(--hurt) }

.controls { display: flex; justify-content: center; align-items: center; gap: .4rem 2.5rem; width: 100% }

.legend { flex: 0 1 12rem; margin: 0; font-size: .85rem; color: var(--faint) }
.legend:first-child { text-align: right }
.legend .letters { display: block; font-size: 1.6rem }
.letters { font-family: var(--font-heading); white-space: nowrap }

.keyboard { --key-gap: 4px; flex: 0 0 min(100%, 29rem); display: grid; gap: var(--key-gap); user-select: none }
.keyboard > div { display: flex; justify-content: center; gap: var(--key-gap) }

.key {
  flex: 0 0 calc(10% - .9 * var(--key-gap));
  min-width: 0;
  height: 2.15rem;
  min-height: 0;
  padding: 0;
  border: 0;
  border-radius: 6px;
  background: #232a3b;
  color: var(--small);
  font: 600 1.2rem/1 var(--font-heading);
  touch-action: manipulation;
  transition: opacity .12s, background .12s;
}

.key:active { background: #3a4560 }
.key[data-shape=tall] { color: var(--tall); box-shadow: inset 0 3px var(--tall) }
.key[data-shape=deep] { color: var(--deep); box-shadow: inset 0 -3px var(--deep); padding-bottom: .4rem }
.key.blocked { opacity: .3 }
.key.broad, .key.space { flex-basis: 18%; font: .85rem var(--font-sans) }
.key.space { flex-basis: 50% }

/* The key that the advice asks for lights up. */
.helm:has(.advice.ready) .key.space { background: #33623a }
.helm:has(.advice.gentle) .key[aria-label=Backspace] { background: #2f5596 }
.helm:has(.advice.trouble) .key[aria-label=Backspace] { background: #8c3229 }

@media (max-height: 44rem) and (pointer: fine) {
  .helm { min-height: 12.6rem; padding-block: .4rem }
  .key { height: 1.7rem; font-size: 1rem }
}

@media (max-width: 52rem), (max-height: 35rem) {
  /* Only the latest words show, so that the canvas keeps its size as the logbook grows. */
  .helm:has(.keyboard) ol.logbook { flex-wrap: nowrap; justify-content: end; max-width: 100%; overflow: hidden; white-space: nowrap }
}

@media (max-width: 52rem) {
  .logbook { font-size: .9rem }
  .advice { display: grid; align-items: center; min-height: 2.6rem; font-size: .95rem; line-height: 1.3rem }
  .controls { flex-wrap: wrap; column-gap: 1rem }
  .keyboard { flex-basis: 100%; order: 1 }
  .key { height: 2.7rem }
  .legend { flex: 1 1 0; font-size: .72rem; line-height: 1.25 }
  .legend .letters { font-size: 1.1rem }
}

/* The end of a voyage */

.helm fieldset { display: contents }

.ending {
  display: grid;
  grid-template-columns: 1fr auto 1fr;
  align-items: center;
  gap: 1rem 3rem;
  width: min(100%, 68rem);
  padding: 1rem .5rem 0;
}

.ending h2 { margin: 0; font-size: 1.8rem; color: inherit }
.ending :is(p, figcaption, small) { margin: 0; font-size: .9rem; color: var(--faint) }
.ending .row { justify-content: center; margin-top: .3rem }
.ending figure { margin: 0 }
.ending blockquote { margin: .3rem 0; padding: 0; border: 0; color: inherit; font: 1.25rem/1.25 var(--font-heading) }

.tally, .wreck { display: grid; grid-template-columns: 1fr; justify-items: center; gap: .45rem; text-align: center }

.awards { justify-self: end; margin: 0; padding: 0; list-style: none; color: var(--faint) }
.awards li { display: flex; align-items: center; gap: .6rem; margin: .4rem 0 }
.awards svg { width: 1.5rem; height: 1.5rem }
.earned { color: var(--small) }
.earned svg { color: var(--tall); fill: var(--tall) }

@media (max-width: 60rem) {
  .ending { grid-template-columns: 1fr; justify-items: center; gap: .6rem; padding-top: 0; text-align: center }
  .ending h2 { font-size: 1.5rem }
  .awards { display: flex; gap: 1rem; justify-self: center; font-size: .8rem }
  .awards li { flex-direction: column; gap: .1rem; margin: 0 }
}

/* Screens that are too short for all of that. The narrower one is, the more height it needs. */

@media (max-width: 52rem) and (max-height: 42.5rem), (max-width: 60rem) and (max-height: 35rem), (max-height: 31rem) {
  #game > header { padding-block: .15rem }
  #game > header hgroup p { font-size: .75rem; line-height: 1.2 }

  .helm { gap: .2rem; min-height: 0; padding: .3rem .4rem }
  .logbook { min-height: 1.1rem; font-size: .85rem; line-height: 1.1rem }
  .advice { display: grid; align-items: center; min-height: 2.2rem; font-size: .85rem; line-height: 1.1rem }
  .legend, .helm:has(.ending) .logbook { display: none }
  .keyboard { flex-basis: 100% }
  .key { height: max(2rem, 6.4dvh) }

  .ending { gap: .4rem; padding: 0 }
  .ending h2 { font-size: 1.25rem }
  .ending :is(p, figcaption, small), .awards { font-size: .75rem; line-height: 1.25 }
  .ending button { padding-inline: .7rem; font-size: .85rem }
  .ending blockquote { margin: 0; font-size: .95rem }
  .tally { gap: .1rem }
}

/* The header takes one row, where there's the width for it. */
@media (min-width: 35rem) and (max-width: 60rem) and (max-height: 35rem) {
  h1 { font-size: min(1.05rem, 2.3vw) }
  .gauges { order: 0; flex-basis: auto; gap: .6rem }
  .gauges div { min-width: 0 }
  .gauges dt { letter-spacing: 0 }
  .tools .wide-only { display: none }
}

/* A phone on its side has the helm beside the canvas. Ten keys of 30 pixels need 21rem. */
@media (min-width: 35rem) and (max-height: 31rem) {
  #game { grid-template: auto 1fr / minmax(0, 1fr) max(21rem, 50%) }
  #game > header { grid-column: 1 / -1 }
  .helm { align-content: center }
  .keyboard { --key-gap: 2px }
  .key { height: clamp(1.9rem, 25dvh - 3rem, 2.9rem) }
}

/* Dialogs */

.panel { width: min(50rem, 100% - 1.5rem); max-width: none; background: var(--panel); color: var(--small) }
.panel header { display: flex; align-items: center; justify-content: space-between }
.panel h2 { margin: 0; font-size: 1.5rem }
.panel h3 { margin: 1.1rem 0 0; font-size: 1.1rem }
.panel p { margin: .4rem 0; color: var(--faint) }

.shapes { display: grid; grid-template-columns: repeat(auto-fit, minmax(13rem, 1fr)); gap: .6rem; margin: .8rem 0; padding: 0 }
.shapes li { display: grid; align-content: start; margin: 0; padding: .7rem; border-radius: 8px; background: var(--night); color: var(--faint) }
.shapes .letters { font-size: 1.2rem; white-space: normal }

.rules { margin: 0 0 1rem; padding-left: 1.2rem }
.rules li { margin: .3rem 0 }
.matches { min-height: 3rem }

.locks { margin: .8rem 0 0; font-weight: 700 }

.tunnels { display: grid; grid-template-columns: repeat(auto-fill, minmax(min(10.5rem, 45%), 1fr)); gap: .6rem; margin-top: .6rem }

.tunnels button {
  display: grid;
  grid-template-columns: minmax(0, 1fr);
  align-content: space-between;
  gap: .2rem;
  padding: .6rem;
  border: 1px solid var(--line);
  border-radius: 8px;
  background: var(--night);
  font-size: .9rem;
  text-align: left;
}

.tunnels button:hover { border-color: var(--faint) }
.tunnels button[aria-current] { border-color: var(--tall) }
.tunnels b { text-wrap: balance }
.tunnels small { color: var(--faint) }
.stars { color: var(--tall); font-size: 1rem }

.profile { width: 100%; height: 1.8rem; border-radius: 3px; fill: var(--night); shape-rendering: crispEdges }
.profile .gate { fill: currentColor }
[data-rock=brick] { background: #a2583f }
[data-rock=moss] { background: #5d8050 }
[data-rock=slate] { background: #667299 }
[data-rock=salt] { background: #b17694 }
[data-rock=ice] { background: #5f9cc7 }

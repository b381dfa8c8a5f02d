@import "stet/look";

@palette { color: #f2b441; gray: cool }

:root {
  --font-heading: "Iowan Old Style", "Palatino Linotype", Palatino, Georgia, "Liberation Serif", serif;
  --night: #0d1017;
  --panel: #191e2b;
  --line: #2c3447;
  --faint: #9aa4ba;
  --small: #f4ecd9;
  --tall: #ffc247;
  --deep: #5fe0cf;
  --hurt: #ff7a6b;
}

html, body { background: var(--night) }

.tall { color: var(--tall) }
.deep { color: var(--deep) }
.damaged { color: var(--hurt) }

/* The frame: a header, the canvas with all the room that's left, and the helm. */

#game {
  display: grid;
  grid-template: auto minmax(15rem, 1fr) auto / minmax(0, 1fr);
  min-height: 100dvh;
  color: var(--small);
  outline: none;
}

#game > header {
  display: flex;
  flex-wrap: wrap;
  align-items: center;
  justify-content: space-between;
  gap: .4rem 1rem;
  padding: .55rem 1.25rem;
}

h1 { font-size: 1.3rem; line-height: 1.2; color: inherit }
#game > header hgroup p { margin: 0; font-size: .85rem; color: var(--faint) }

/* Its own pixels mustn't set its size, or it could grow but never shrink. */
canvas { width: 100%; height: 100%; contain: size }

.gauges { display: flex; gap: 1.25rem; margin: 0; text-align: center }
.gauges div { min-width: 3.4rem }
.gauges dt { font-size: .68rem; letter-spacing: .08em; text-transform: uppercase; color: var(--faint) }
.gauges dd { margin: 0; font-size: 1.2rem; font-weight: 700; line-height: 1.2; font-variant-numeric: tabular-nums }

/* The helm */

.helm { display: grid; justify-items: center; align-content: start; gap: .5rem; padding: .7rem .5rem }

.logbook {
  display: flex;
  flex-wrap: wrap;
  justify-content: center;
  gap: 0 .9rem;
  min-height: 1.5rem;
  margin: 0;
  padding: 0;
  list-style: none;
  font: italic 1.05rem/1.5rem var(--font-heading);
}

.logbook li { margin: 0 }
.logbook small { font: .7rem var(--font-sans); color: var(--faint) }

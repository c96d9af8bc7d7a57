@import "stet/look";

@palette { color: #a3243b; gray: warm }

:root {
  --paper: #fbf5e6;
  --ink: #33211f;
  --rouge: #b3233c;
  --rule: #d9c9a6;
  --font-heading: "Iowan Old Style", "Palatino Linotype", Palatino, Georgia, "Liberation Serif", serif;
}

main { position: fixed; inset: 0; overflow: hidden; outline: none; color: var(--ink) }
canvas { position: absolute; inset: 0; width: 100%; height: 100% }

.words { font-family: var(--font-heading); font-style: italic }
.words b { font-weight: 800; text-decoration: underline; text-decoration-thickness: 0.06em; text-underline-offset: 0.14em }

/* The warmer the praise, the deeper its card blushes. */
.praise { color: var(--ink) }
.praise-civil { background: #fffdf7 }
.praise-fond { background: #ffdcd6 }
.praise-glowing { background: #f9969e }
.praise-rapturous { background: var(--rouge); color: white }

.paper {
  padding: clamp(1.1rem, 3vw, 1.9rem);
  border-radius: 0.5rem;
  outline: 1px solid var(--rule);
  outline-offset: -0.5rem;
  background: var(--paper);
  color: var(--ink);
  box-shadow: 0 0.6rem 2.5rem rgb(20 15 10 / 35%);
}

/* A question sits high, so that a second tap on the button that asked it can't answer it. */
dialog.confirm { margin-top: 6vh; background: var(--paper); color: var(--ink) }
dialog.confirm h2 { font-family: var(--font-heading); font-size: 1.4rem; font-style: italic }

/* Between stages, a spread of two pages lies over the stopped car. */
.veil { --edge: clamp(0.5rem, 2vw, 1.25rem); position: absolute; inset: 0; display: grid; place-items: safe center; padding: var(--edge); overflow: auto; scroll-padding-block: 0.5rem; background: rgb(30 24 24 / 35%) }
.spread { display: grid; grid-template-columns: minmax(0, 5fr) minmax(0, 7fr); gap: 1rem 2.2rem; width: min(70rem, 100%) }
.spread > div { display: flex; flex-direction: column; gap: 0.7rem }
.spread :is(h1, h2, p, dl, dd) { margin: 0 }
.spread h1 { color: var(--rouge); font-size: 2.2rem; line-height: 1.1 }
.spread h2 { font-size: 1.45rem; font-family: var(--font-heading); font-style: italic }
.spread footer { display: flex; flex-wrap: wrap; gap: 0.5rem 0.8rem; align-items: center; justify-content: end; margin-top: auto }
.spread footer button { height: 2.6rem; padding-inline: 1.3rem }

.figures { display: flex; gap: 0.4rem 1rem; justify-content: space-between }
.figures > div { display: block }
.figures dt { color: var(--muted-foreground); font-size: 0.8rem }
.figures dd { font-size: 1.5rem; font-weight: 700; font-variant-numeric: tabular-nums }
.won { color: #226b35 }
.lost { color: var(--rouge) }

.slip { display: inline-block; padding: 0.15rem 0.6rem; border-radius: 0.15rem 0.6rem 0.6rem; box-shadow: 0 0 0 1px rgb(90 50 30 / 12%); font-size: 1.05rem; line-height: 1.3 }

.spread table { --background: var(--paper); --border: var(--rule); width: 100%; min-width: 0 !important; table-layout: auto }
.spread :is(th, col) { width: auto !important; min-width: 0; white-space: normal }
.spread :is(th, td) { height: auto; padding: 0.25rem 0.4rem; background: none }
.spread tr.chosen { background: #efe3c6 }
.spread select { width: 100%; min-width: 8.5rem; height: 2rem; min-height: 0; padding-block: 0 }

/* The map stays in view while the notebook scrolls beside it, or under it on a phone. */
.chart { --map-height: 50vh; position: sticky; top: -0.5rem; z-index: 5; background: var(--paper) }

@media (max-width: 52rem) {
  .spread { display: flex; flex-direction: column; gap: 0.7rem }
  .spread > div { display: contents }
  .spread td { min-width: 0; padding-inline: 0.2rem; font-size: 0.8rem; white-space: normal }
  .spread th { padding-inline: 0.2rem }
  .slip { padding-inline: 0.4rem; font-size: 0.92rem }

  /* No row shows above the map, and one that takes the focus is scrolled clear of it. */
  .chart { --map-height: 32vh; top: calc(-1 * var(--edge)) }
  .veil { scroll-padding-top: calc(32vh + 3rem) }
}

/* A phone that's held sideways has room for the map beside the rows, and not above them. */
@media (orientation: landscape) and (min-width: 35rem) and (max-width: 52rem) {
  .notebook { display: grid; column-gap: 1rem }
  .notebook > div { display: flex }
  .notebook h1 { font-size: 1.6rem }
  .notebook .figures { column-gap: 0.5rem; align-items: end }
  .notebook .figures dd { font-size: 1.15rem }
  .chart { --map-height: 50vh; top: 0 }
  .veil:has(.notebook) { scroll-padding-top: 0.5rem }
}

@media (orientation: landscape) and (min-width: 35rem) and (max-height: 30rem) {
  .chart { --map-height: 70vh }
}

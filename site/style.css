@import "stet/look";

@palette { color: #a3243b; gray: warm }

:root {
  --paper: #fbf5e6;
  --ink: #33211f;
  --rouge: #b3233c;
  --rule: #d9c9a6;
  --font-heading: "Iowan Old Style", "Palatino Linotype", Palatino, Georgia, "Liberation Serif", serif;
}

main { position: fixed; inset: 0; overflow: hidden; outline: none; color: var(--ink) }
canvas { position: absolute; inset: 0; width: 100%; height: 100% }

.words { font-family: var(--font-heading); font-style: italic }
.words b { font-weight: 800; text-decoration: underline; text-decoration-thickness: 0.06em; text-underline-offset: 0.14em }

/* The warmer the praise, the deeper its card blushes. */
.praise { color: var(--ink) }
.praise-civil { background: #fffdf7 }
.praise-fond { background: #ffdcd6 }
.praise-glowing { background: #f9969e }
.praise-rapturous { background: var(--rouge); color: white }

.paper {
  padding: clamp(1.1rem, 3vw, 1.9rem);
  border-radius: 0.5rem;
  outline: 1px solid var(--rule);
  outline-offset: -0.5rem;
  background: var(--paper);
  color: var(--ink);
  box-shadow: 0 0.6rem 2.5rem rgb(20 15 10 / 35%);
}

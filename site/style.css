@import "stet/look";

@palette { color: #a3243b; gray: warm }

:root {
  --paper: #fbf5e6;
  --ink: #33211f;
  --rouge: #b3233c;
  --font-heading: "Iowan Old Style", "Palatino Linotype", Palatino, Georgia, "Liberation Serif", serif;
}

main { position: fixed; inset: 0; overflow: hidden; outline: none; color: var(--ink) }
canvas { position: absolute; inset: 0; width: 100%; height: 100% }

.words { font-family: var(--font-heading); font-style: italic }
.words b { font-weight: 800; text-decoration: underline; text-decoration-thickness: 0.06em; text-underline-offset: 0.14em }

/* The warmer the praise, the deeper its card blushes. */
.praise { color: var(--ink) }
.praise-civil { background: #fffdf7 }
.praise-fond { background: #ffdcd6 }
.praise-glowing { background: #f9969e }
.praise-rapturous { background: var(--rouge); color: white }

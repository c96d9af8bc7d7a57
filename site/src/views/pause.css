.pause { display: grid; gap: 0.6rem; width: min(25rem, 92vw) }
.pause > * { margin: 0 }
h2 { padding-bottom: 0.4rem; font-family: var(--font-heading); font-size: 1.8rem; font-style: italic; text-align: center }
.pause :global(button) { height: 2.6rem; margin: 0 }

.patterns { font-size: 0.875rem; line-height: 1.35 }
.patterns ol { margin: 0.15rem 0; padding-left: 1.5rem; color: var(--ink) }
.patterns li { margin: 0 }

.questions { padding-block: 0.3rem }
.questions b { font: italic 700 1.15rem var(--font-heading) }

/* The map stays in view while the notebook scrolls beside it, or under it on a phone. */
.chart { position: sticky; top: -0.5rem; z-index: 5; background: var(--paper) }

/* A row that takes the focus is scrolled clear of the map. */
@media (max-width: 52rem) {
  .veil { scroll-padding-top: calc(32vh + 3rem) }
}

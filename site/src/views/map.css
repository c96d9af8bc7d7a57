svg { display: block; width: 100%; max-height: 50vh; border-radius: 0.4rem; background: #e6e9cf }
polyline { fill: none; stroke-linecap: round; stroke-linejoin: round }
.edge { stroke: #7d6a4c; stroke-width: 6 }
.gravel { stroke: #fffaf0; stroke-width: 3.5 }
.meant { fill: var(--rouge) }
.meant polyline { stroke: var(--rouge); stroke-width: 6 }
circle { fill: var(--ink) }
text { fill: var(--ink); font: italic 600 15px var(--font-heading); paint-order: stroke; stroke: #e6e9cf; stroke-width: 4; text-anchor: middle }

/* On a phone, the map stays in view while the notebook scrolls under it. */
@media (max-width: 52rem) {
  svg { position: sticky; top: -0.5rem; z-index: 5; max-height: 32vh }
}

svg { display: block; width: 100%; max-height: var(--map-height); border-radius: 0.4rem; background: #e6e9cf }
polyline { fill: none; stroke-linecap: round; stroke-linejoin: round }
.edge { stroke: #7d6a4c; stroke-width: 6 }
.gravel { stroke: #fffaf0; stroke-width: 3.5 }
.meant { fill: var(--rouge) }
.meant polyline { stroke: var(--rouge); stroke-width: 6 }
circle { fill: var(--ink) }
text { fill: var(--ink); font: italic 600 15px var(--font-heading); paint-order: stroke; stroke: #e6e9cf; stroke-width: 4 }
.sign { stroke: var(--ink); stroke-width: 1.3 }
.sign circle { fill: #ffe27a }
.sign path { fill: none; stroke-linecap: round; stroke-linejoin: round; stroke-width: 2.4 }
.marker { fill: #1d5866; stroke: white; stroke-linejoin: round; stroke-width: 3; paint-order: stroke }

span { display: inline-flex; gap: 0.35em; align-items: center; white-space: nowrap }
svg { flex: none; width: 1.3em; height: 1.3em; fill: none; stroke: currentcolor; stroke-linecap: round; stroke-linejoin: round; stroke-width: 2.4 }
.mirrored { scale: -1 1 }

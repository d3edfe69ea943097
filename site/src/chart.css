figure { display: grid; align-content: start; gap: 0.45rem; min-width: 0; margin: 0 }
label { gap: 0; margin-top: 0.2rem; font-variant-numeric: tabular-nums }
input { width: 100%; margin: 0 }

.of-canoe { color: var(--rust) }
.of-kite { color: #e9a51c }
.of-lure { color: #124a78 }
.gait-sinking { color: #35586b }
.gait-skipping { color: #2fae8f }
.gait-flying { color: #b5cfdc }
.gait-taken { color: #d9648a }

.path, .lines { fill: none; stroke: currentColor; stroke-linecap: round; stroke-linejoin: round }
.path { stroke-width: 1.1 }
.path.of-lure { stroke-width: 0.45 }
.lines { stroke-width: 0.35; stroke-dasharray: 1 1 }
.now { fill: currentColor; stroke: white; stroke-width: 0.5 }
#ghost-paths { opacity: 0.4; stroke-dasharray: 2.5 2 }
#ghost-now { opacity: 0.75 }
#ghost-now .now { fill: #ece2ff; stroke: currentColor; stroke-width: 0.6 }
#ghost-key { font: italic 0.9rem var(--font-heading); text-align: center }

text {
  fill: var(--ink);
  stroke: #f3ecd3;
  stroke-width: 0.21em;
  stroke-linejoin: round;
  paint-order: stroke;
  font-family: var(--font-heading);
  font-style: italic;
  text-anchor: middle;
}

.scared text { fill: var(--rust); font-weight: 700 }
.strike circle { fill: var(--ink); stroke: white; stroke-width: 0.4 }
.strike text { fill: white; stroke: none; font-family: var(--font-sans); font-style: normal; font-weight: 700 }
.rose circle { fill: none; stroke: var(--ink); stroke-width: 0.3 }
.rose path { fill: var(--ink) }

.key { display: flex; flex-wrap: wrap; justify-content: center; gap: 0.1rem 1.1rem; margin: 0; padding: 0; font-size: 0.85rem }
.key li { display: flex; align-items: center; gap: 0.4rem; margin: 0 }
.key i { width: 1rem; height: 0.35rem; border-radius: 1rem }
i { background: currentColor }
.spells { display: flex; height: 0.7rem; margin: 0 0.5rem; border-radius: 0.2rem; overflow: hidden }

.forces { pointer-events: none }
.weight { color: #c9d2cd }
.push { color: var(--push) }
.friction { color: var(--friction) }
path { fill: none; stroke: currentColor; stroke-width: 24; stroke-linecap: round; stroke-linejoin: round }

text {
  fill: currentColor;
  stroke: var(--slate);
  stroke-width: 50;
  stroke-linejoin: round;
  paint-order: stroke;
  font-family: var(--font-sans);
  font-style: normal;
  font-weight: 600;
  text-anchor: middle;
  dominant-baseline: central;
}

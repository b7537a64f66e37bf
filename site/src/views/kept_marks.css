/* With a layer of their own, the kept lines aren't painted again each time that a ladder moves. */
.wall-marks { will-change: opacity }
.trace { fill: none; stroke: var(--kept); stroke-width: calc(14px * var(--lettering)); stroke-linecap: round; stroke-linejoin: round }

/* The trace of a ladder that stays put is a single point. */
.still .trace { stroke-width: calc(55px * var(--lettering)) }

.pointer { fill: var(--kept); stroke: var(--slate); stroke-width: 14; stroke-linejoin: round }

.tag {
  fill: var(--kept);
  stroke: var(--slate);
  stroke-width: calc(45px * var(--lettering));
  stroke-linejoin: round;
  paint-order: stroke;
  font: 700 calc(160px * var(--lettering)) var(--font-sans);
  text-anchor: middle;
  dominant-baseline: central;
}

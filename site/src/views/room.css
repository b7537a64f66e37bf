.ice { fill: #9fdcf5; fill-opacity: 0.2 }
.stone { fill: #c79a72; fill-opacity: 0.26 }
.cut { fill-opacity: 0.55 }
.grit, .glint, .edge { fill: none; stroke-linecap: round }
.grit { stroke: #ecd2b4; stroke-width: 15; opacity: 0.6 }
.glint { stroke: #e6f8ff; stroke-width: 20; opacity: 0.3 }
.edge { stroke: var(--chalk); stroke-width: 16 }

text {
  fill: var(--chalk-faint);
  font-size: calc(145px * var(--lettering));
  text-anchor: middle;
  dominant-baseline: central;
}

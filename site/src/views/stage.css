.frame {
  grid-area: board;
  padding: 9px;
  border-radius: 12px;
  background: linear-gradient(160deg, #9a6d42, #6b4527 55%, #84592f);
  box-shadow: 0 10px 30px #0007, inset 0 1px 0 #fff3;
}

.blackboard {
  display: block;
  width: 100%;
  border-radius: 5px;
  background:
    radial-gradient(45% 30% at 70% 28%, #ffffff0b, transparent),
    radial-gradient(35% 40% at 32% 62%, #ffffff08, transparent),
    var(--slate);
  font-family: var(--font-heading);
  font-style: italic;
  touch-action: none;
  user-select: none;
  -webkit-user-select: none;
}

.over-ladder { cursor: grab }
.dragging { cursor: grabbing }
.over-surface { cursor: pointer }
.pointed { fill: none; stroke: var(--chalk); stroke-width: 14; stroke-dasharray: 40 32 }

@media (prefers-reduced-motion: no-preference) {
  .camera { transition: transform 600ms ease-in-out }
}

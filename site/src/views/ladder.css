.ladder { stroke-linecap: round; stroke-linejoin: round }
.rail, .rungs, .handle { fill: none }
.rail.front { stroke: var(--timber); stroke-width: 62 }
.rail.back { stroke: color-mix(in oklab, var(--timber) 62%, black); stroke-width: 52 }
.rungs { stroke: color-mix(in oklab, var(--timber) 82%, black); stroke-width: 40 }
.hinge { fill: #55616a; stroke: #dfe6ea; stroke-width: 26 }
.chalk { stroke: var(--slate); stroke-width: 18 }
.handle { stroke: #dfe6ea; stroke-width: 14 }
.tin { fill: #cfd8dd }
.rim { fill: #f2f6f8 }

path { fill: none; stroke-linecap: round; stroke-linejoin: round }
.copy { stroke-width: calc(9px * var(--lettering)) }
.guided .copy { stroke: var(--ideal); opacity: 0.2 }
.guided .trace { stroke-width: calc(22px * var(--lettering)); stroke-dasharray: 55 70 }
.astroid { stroke: var(--ideal); stroke-width: 16; opacity: 0.75 }
.free .copy { stroke: var(--real); opacity: 0.2 }
.free .trace { stroke-width: calc(27px * var(--lettering)) }
.leaving .pose { stroke: var(--real); stroke-width: 20; opacity: 0.85 }
.leaving .pointer { fill: var(--real); stroke: var(--slate); stroke-width: 14 }
.equation { fill: var(--ideal); font-size: calc(170px * var(--lettering)); text-anchor: middle; opacity: 0.85 }
.power { font-size: 0.62em }

.dust { fill: var(--chalk) }
.boot { stroke: var(--chalk); stroke-width: 16; stroke-linecap: round; stroke-linejoin: round }
.upper { fill: #b4473c }
.sole { fill: #2a2422 }
.laces { fill: none }

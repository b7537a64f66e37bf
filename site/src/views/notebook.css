.notebook {
  grid-column: 1 / -1;
  display: grid;
  grid-template-columns: repeat(auto-fit, minmax(min(100%, 20rem), 1fr));
  gap: 0.75rem;
  font-size: 0.9rem;
}

section { display: flex; flex-direction: column; gap: 0.5rem; min-width: 0 }
h2 { font: italic 600 1.2rem var(--font-heading) }
h2 small { font-weight: 400; color: var(--muted-foreground) }
h2, p, dl, dd { margin: 0 }
.law, .blank, dt { color: var(--muted-foreground) }
.law { font-size: 0.85rem }
.blank { margin: auto; padding-block: 2.6rem; max-width: 16em; text-align: center }

/* There's room for the figures, the gauge and two lines of verdict, so that a jolt moves nothing. */
.reading { flex: auto; display: flex; flex-direction: column; gap: 0.5rem; min-height: calc(5lh + 2rem) }
.reading .blank { padding-block: 0 }

dl { display: grid; gap: 0.2rem }
dl > div { display: flex; justify-content: space-between }
dd { font-variant-numeric: tabular-nums }
.gauge { height: 0.6rem; border-radius: 1rem; background: #ffffff14; overflow: hidden }
.gauge > div { height: 100%; background: var(--friction) }

svg { width: 100%; max-height: 12rem }
.area { fill: var(--push); opacity: 0.14 }
.axes { fill: none; stroke: var(--muted-foreground); stroke-width: 8 }
.pushes { fill: none; stroke: var(--push); stroke-width: 22; stroke-linejoin: round }
circle { fill: var(--push) }
text { fill: var(--muted-foreground); font-size: 125px; text-anchor: end }

.dot { display: inline-block; width: 0.7em; height: 0.7em; margin-right: 0.5em; border-radius: 50%; background: hsl(var(--hue) 95% 76%) }

.chalks :global(:is(div, table, thead, tbody, tr, th, td)) { background: none }
.chalks :global(table) { min-width: 0; table-layout: auto }
.chalks :global(:is(th, td)) { height: auto; max-width: none; padding: 0.3rem 0.4rem; font-size: 0.85rem }
.chalks :global(:is(th, td):first-child) { text-align: start }

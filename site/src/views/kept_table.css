.kept-falls { grid-column: 1 / -1; display: grid; grid-template-columns: minmax(0, 1fr); gap: 0.5rem; font-size: 0.9rem }
header { display: flex; align-items: center; justify-content: space-between }
h2 { margin: 0; font: italic 600 1.2rem var(--font-heading) }

.name { display: flex; align-items: center; gap: 0.25rem }
.name label { display: grid; grid-template-columns: 1.5rem 1.7rem; align-items: center; gap: 0; font-size: 1rem }
.name input { margin: 0 }
.name b { grid-column: 2; color: var(--kept) }

.kept-falls :global(:is(div, table, thead, tbody, tr, th, td)) { background: none }
.kept-falls :global(table) { min-width: 0; table-layout: auto }
.kept-falls :global(:is(th, td)) { height: auto; padding: 0.3rem 0.4rem; font-size: 0.85rem }
.kept-falls :global(th), .kept-falls :global(th *) { white-space: normal }

@media (48rem < width < 62rem) {
  .name { flex-wrap: wrap; max-width: 9.5rem }
}

/* At this width the data table makes each row a card. Its figures line up with those of the next. */
@media (width <= 48rem) {
  .name label { margin-inline-end: auto }
  .kept-falls :global(tbody tr) { display: grid; grid-template-columns: repeat(3, 1fr); gap: 0.1rem 0.5rem }
  .kept-falls :global(td) { grid-column: auto; display: block; padding: 0; text-align: start }
  .kept-falls :global(td::before) { display: block; position: static; float: none; width: auto; margin: 0; padding: 0; font-size: 0.75rem }
  .kept-falls :global(td:nth-child(-n + 2)) { grid-column: 1 / -1 }
  .kept-falls :global(td:is(:nth-child(5), :nth-child(8))) { grid-column: 1 }
  .kept-falls :global(td:nth-child(2)::before) { display: none }
}

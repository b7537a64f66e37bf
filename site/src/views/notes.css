.notes { color: var(--chalk); font: italic 1rem/1.35 var(--font-heading) }
p, ol { margin: 0; padding: 0 }
.lead { font-size: 1.15em }
.hint { margin-top: 0.9em; font-size: 0.85em }
.need, .hint, .when { color: var(--chalk-faint) }
li { display: grid; grid-template-columns: 3.2em 1fr; margin-block: 0 0.25em; list-style: none }
.leaving { color: var(--real) }
b { color: var(--timber) }

/* On a phone the notes are above the cards, so unseen lines keep the room that they'll grow into. */
@media (width < 40rem) {
  .told { display: grid }
  .told::before, ol { grid-area: 1 / 1 }

  .told::before {
    content: attr(data-longest);
    visibility: hidden;
    white-space: pre-line;
    padding-inline-start: 5em;
    line-height: 1.6;
  }
}

/* With room enough, the notes lie over the board, on the side that has no ladder. */
@media (width >= 40rem) {
  .notes {
    grid-area: board;
    z-index: 1;
    margin: 4.5cqw 30cqw 0;
    font-size: 1.95cqw;
    pointer-events: none;
  }

  .on-right { margin-inline: 46cqw 11cqw; font-size: 2.15cqw }
  .on-left { margin-inline: 12cqw 45cqw; font-size: 2.15cqw }
  .starry { margin: 3cqw 4cqw 0 66cqw; font-size: 1.8cqw }
  .starry.on-left { margin-inline: 4cqw 66cqw }
}

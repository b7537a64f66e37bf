.controls, .actions, .timeline, .keep { display: flex; align-items: center; gap: 0.4rem }
.controls, .actions { flex-wrap: wrap }
/* It takes the rest of the buttons' row, so that the slider always goes under Kick. */
.timeline { flex: 1 1 max(17rem, 100% - 40rem) }
.timeline input { flex: 1; width: 0; min-width: 0 }
.clock { min-width: 3.4em; text-align: right; color: var(--muted-foreground) }
.primary { padding-inline: 1.3rem; font-weight: 700 }
.strength { flex: 0 1 24rem; margin-inline-end: 0.8rem; font-size: 0.9rem }
.strength :global(.slider) { grid-template-columns: auto 1fr 2.8em }
.keep { flex: 1 1 24rem; gap: 0.6rem }
.keep > button { flex: none }
.keep p { display: flex; flex-wrap: wrap; column-gap: 0.6rem; margin: 0; font-size: 0.85rem; color: var(--muted-foreground) }
.keep .link { font-size: inherit }

/* Where the timeline can't be beside the buttons, the slider still comes right after them. */
@container (width < 47rem) {
  .actions, .strength { order: -1 }
  .strength { flex: 1 1 100%; margin: 0 }
}

@media (width < 40rem) {
  .actions { flex: 1 1 100%; gap: 0.25rem }
  .actions button { flex: 1; flex-direction: column; gap: 0.1rem; height: auto; padding: 0.4rem 0.2rem; font-size: 0.8rem }
  /* A finger needs the whole width to pick out one percent. */
  .strength :global(.slider) { grid-template-columns: 1fr auto; gap: 0 }
  .strength :global(input) { grid-area: 2 / 1 / 3 / 3; height: 2.25rem }
  .keep { flex-basis: 100% }
  .keep p { flex-direction: column; align-items: start }
}

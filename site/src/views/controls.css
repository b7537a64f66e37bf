.controls, .actions, .timeline, .keep { display: flex; align-items: center; gap: 0.4rem }
.controls, .actions { flex-wrap: wrap }
.timeline { flex: 1 1 17rem }
.timeline input { flex: 1; width: 0; min-width: 0 }
.clock { min-width: 3.4em; text-align: right; color: var(--muted-foreground) }
.primary { padding-inline: 1.3rem; font-weight: 700 }
.keep { flex: 1 1 100%; gap: 0.6rem }
.keep > button { flex: none }
.keep p { display: flex; flex-wrap: wrap; column-gap: 0.6rem; margin: 0; font-size: 0.85rem; color: var(--muted-foreground) }
.keep .link { font-size: inherit }

@media (width < 40rem) {
  .actions { flex: 1 1 100%; gap: 0.25rem }
  .actions button { flex: 1; flex-direction: column; gap: 0.1rem; height: auto; padding: 0.4rem 0.2rem; font-size: 0.8rem }
  .keep p { flex-direction: column; align-items: start }
}

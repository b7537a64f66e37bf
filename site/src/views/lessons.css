.lessons { display: flex; gap: 0.25rem; min-width: 0; padding: 3px; overflow-x: auto }
button { flex: none }
[aria-pressed="true"] { color: var(--primary-text) }
.prompt { margin: 0; color: var(--chalk-faint) }

@media (width < 56rem) {
  .lessons { order: 1; flex-basis: 100% }
}

p { color: var(--foreground) }
h2:focus { outline: none }

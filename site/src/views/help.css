p { color: var(--foreground) }

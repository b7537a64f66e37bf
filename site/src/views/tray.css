.tray, .group { display: flex; flex-wrap: wrap; align-items: center }
.tray { justify-content: space-between; gap: 0.5rem 1rem; font-size: 0.85rem; color: var(--muted-foreground) }
.group { gap: 0.4rem 0.8rem }

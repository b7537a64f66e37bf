.tray, .group { display: flex; flex-wrap: wrap; align-items: center }
.tray { justify-content: space-between; gap: 0.5rem 1rem; font-size: 0.85rem; color: var(--muted-foreground) }
.group { gap: 0.4rem 0.8rem }
label { display: flex; align-items: center; gap: 0.35rem; font-size: inherit; font-weight: 400 }
.key { width: 1.2rem; border-top: 2px solid var(--real) }
.key.guided { border-top: 2px dashed var(--ideal) }

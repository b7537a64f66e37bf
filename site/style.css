@import "stet/look";

@palette { color: #f2c14e; gray: neutral }

:root {
  color-scheme: dark;
  --font-heading: "Iowan Old Style", "Palatino Linotype", Palatino, Georgia, serif;
  --slate: #1c332e;
  --panel: #1b2524;
  --chalk: #f1f4ec;
  --chalk-faint: #b4c4bb;
  --ideal: #cfe9ff;
  --push: #8fe3ff;
  --friction: #ff9d8a;
  --real: #ffc98a;
}

html, body { background: #121a19 }

section { padding: 0.75rem 0.9rem; border-radius: 12px; background: var(--panel) }

.ladder-0 { --timber: #e0a65c }
.ladder-1 { --timber: #e2735f }
.ladder-2 { --timber: #a9bccd }

/* Kept falls are in deeper colors than any chalk. */
.kept-1 { --kept: #ff6b61 }
.kept-2 { --kept: #3fa9ff }
.kept-3 { --kept: #4cc850 }
.kept-4 { --kept: #e0b400 }
.kept-5 { --kept: #d672f5 }
.kept-6 { --kept: #12c9c0 }

main {
  display: grid;
  /* The board is as wide as it can be while its controls still fit in the window. */
  grid-template-columns: minmax(0, max(38rem, (100dvh - 14.5rem) * 5 / 3)) 20.5rem;
  justify-content: center;
  align-items: start;
  gap: 0.75rem 1.25rem;
  padding: 0.75rem 1.25rem 3rem;
}

main > header { grid-column: 1 / -1; display: flex; flex-wrap: wrap; align-items: center; gap: 0.25rem 1.5rem; min-width: 0 }

.corner { display: flex; gap: 0.25rem; margin-inline-start: auto }

.theater {
  container-type: inline-size;
  display: grid;
  grid-template: "prompt" "board" / minmax(0, 1fr);
  gap: 0.6rem;
}

h1 { margin: 0; font-size: 1.7rem; font-style: italic; font-weight: 600; white-space: nowrap }

@media (width < 62rem) {
  main { grid-template-columns: minmax(0, 1fr) }
}

@media (width < 40rem) {
  main { padding-inline: 0.6rem }
  main > header { column-gap: 0.5rem }
  h1 { font-size: 1.5rem }
}

aside { display: grid; grid-template-columns: repeat(auto-fit, minmax(18rem, 1fr)); gap: 0.75rem; font-size: 0.9rem }
.fields { display: grid; gap: 0.65rem; align-content: start }
.heading { display: flex; align-items: center; margin: -0.3rem -0.3rem 0.7rem 0 }
.heading > :global([role="tablist"]) { flex: 1; min-width: 0; margin: 0 }
.swatch { display: inline-block; width: 0.6em; height: 0.6em; border-radius: 50%; background: var(--timber) }
.spread { display: flex; align-items: center; justify-content: space-between; gap: 0.5rem }
.finish > .spread > span { font-weight: 600 }
.finish :global(.slider > :first-child), small { color: var(--muted-foreground) }

.rungs { display: grid; grid-template-columns: repeat(11, 1fr); gap: 0.2rem 2px }
.rungs > span { grid-column: 1 / -1 }

.rungs button {
  display: grid;
  place-items: center;
  aspect-ratio: 1;
  min-width: 0;
  min-height: 0;
  padding: 0;
  border: 1px solid hsl(var(--hue) 35% 55% / 0.6);
  border-radius: 50%;
  font-size: 0.75rem;
  color: var(--chalk-faint);
}

.rungs.paint button { border-radius: 3px 3px 7px 7px }
.rungs button:hover { background: hsl(var(--hue) 60% 60% / 0.3) }
.rungs [aria-pressed="true"], .rungs [aria-pressed="true"]:hover { background: hsl(var(--hue) 95% 76%); color: #14201d; font-weight: 700 }

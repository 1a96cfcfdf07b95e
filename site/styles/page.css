:root {
  --font-heading: "Iowan Old Style", "Palatino Linotype", Palatino, Georgia, serif;
  --paper: light-dark(#f6f1e8, #171412);
  --clash-wash: light-dark(#fde9e7, #3d1c19);
  --well: light-dark(#f3efe8, #2b2622);
}

html, body { background: var(--paper) }

.page {
  display: grid;
  gap: 1rem;
  grid-template-columns: minmax(0, 1fr);
  max-width: 96rem;
  margin-inline: auto;
  padding: 1rem 1.25rem 3rem;
}

.masthead {
  display: flex;
  flex-wrap: wrap;
  align-items: center;
  gap: 0.5rem 0.85rem;

  hgroup { flex: 1 1 14rem; gap: 0 }
  h1 { font-size: 1.6rem; line-height: 1.15 }
  p { margin: 0 }
  .actions { --gap: 0.15rem }
}

.logo {
  display: grid;
  grid: 1fr 1fr / auto-flow 0.8rem;
  gap: 2px 5px;
  height: 2.75rem;

  span { background: var(--tone); border-radius: 0.4rem }
}

.unreadable {
  display: flex;
  flex-wrap: wrap;
  align-items: center;
  gap: 0.5rem;

  p { flex: 1 1 20rem; margin: 0 }
}

.desk {
  display: grid;
  gap: 1rem;
  grid-template-columns: minmax(0, 1fr);
  align-items: start;
}

@media (min-width: 68rem) {
  .desk { grid-template: auto auto auto 1fr auto / minmax(0, 1fr) 22.5rem }
  .inspector { grid-area: 1 / 2 / 5 }
  .overview { grid-column: 1 / -1 }
}

.panel {
  display: grid;
  gap: 0.85rem;
  grid-template-columns: minmax(0, 1fr);
  padding: 1rem 1.25rem;
  border: 1px solid var(--border);
  border-radius: 14px;
  background: var(--card);

  > header {
    display: flex;
    flex-wrap: wrap;
    align-items: center;
    gap: 0.5rem 0.85rem;
  }

  h2 { margin: 0; font: 600 1.2rem var(--font-heading) }
  p { margin: 0 }
}

.chromosome-picker {
  width: auto;
  font: 600 1.1rem var(--font-heading);
}

/* It always has room for the words about clashes, so that the board stays put under the brush. */
.summary {
  flex: 1 1 17.5rem;
  align-content: center;
  min-height: 2lh;
  font-size: 0.8rem;
  line-height: 1.25;
}

.fill-choice {
  display: flex;
  flex-wrap: wrap;
  align-items: center;
  gap: 0.25rem 0.5rem;
  margin-inline-start: auto;
}

.under-board {
  display: flex;
  flex-wrap: wrap;
  align-items: center;
  gap: 0.5rem 1rem;
}

.legend {
  flex: 1 1 18rem;
  --tone: light-dark(#6f675e, #a59c91);
  display: flex;
  flex-wrap: wrap;
  gap: 0.25rem 1.1rem;
  margin: 0;
  padding: 0;
  list-style: none;
  font-size: 0.8rem;
  color: var(--muted-foreground);

  li { display: flex; align-items: center; gap: 0.35rem; margin: 0 }
  b { color: var(--foreground); font-weight: 600; text-transform: capitalize }
  .switch { width: 0; margin-inline: 0.3rem }
}

.advice { display: grid; gap: 0.4rem }

.hint {
  display: flex;
  align-items: center;
  gap: 0.6rem;
  padding: 0.5rem 0.75rem;
  border-radius: 8px;
  background: var(--well);

  p { flex: 1; overflow-wrap: anywhere }
  svg, button { flex: none }
  &.is-clash { background: var(--clash-wash) }
  &.is-swap { background: light-dark(#fdf1d6, #3a2d12) }
}

.anchors {
  display: grid;
  gap: 0.2rem;
  margin: 0;
  padding: 0;
  list-style: none;
  font-size: 0.85rem;

  li { display: flex; align-items: center; gap: 0.5rem; margin: 0; overflow-wrap: anywhere }
}

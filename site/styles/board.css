.board {
  --names: clamp(7.25rem, 4.2rem + var(--longest-name) * 0.62rem, 13rem);
  position: relative;
  display: grid;
  gap: 0.7rem;
  isolation: isolate;
  grid-template-columns: minmax(0, 1fr);
  user-select: none;
}

.lanes {
  position: relative;
  display: grid;
  gap: 3px;
}

.lane {
  display: grid;
  grid-template-columns: var(--names) minmax(0, 1fr);
  align-items: center;
}

.lane-name {
  overflow: hidden;
  padding-inline-end: 0.6rem;
  font-size: 0.8rem;
  text-align: end;
  text-overflow: ellipsis;
  white-space: nowrap;
}

.sibling {
  h3 {
    position: absolute;
    top: 50%;
    overflow: hidden;
    max-width: calc(var(--names) - 3.6rem);
    font-size: 1.1rem;
    text-overflow: ellipsis;
    white-space: nowrap;
    translate: 0 -50%;
  }

  .lane-name { font-size: 0.7rem }
}

.track {
  position: relative;
  container-type: inline-size;
  height: 1.4rem;
  cursor: pointer;
  /* A finger paints along a lane, and still scrolls the page up and down. */
  touch-action: pan-y pinch-zoom;
}

.takes-tool { cursor: crosshair }
.has-brush .lane:has(.takes-tool) .lane-name { color: var(--foreground); font-weight: 700 }

/* It's a length, so that a cell's switch inherits it as the cell worked it out. */
@property --parting { syntax: "<length>"; inherits: true; initial-value: 1px }

/* Each cell is placed by itself, so that neither a thin one nor rounding can push the next along. */
.cell {
  /* A clear border parts the cells, but one that's 4px or thinner keeps all its width for its color. */
  --parting: clamp(0px, var(--width) - 4px, 1px);
  position: absolute;
  inset-block: 0;
  display: flex;
  width: var(--width);
  align-items: center;
  justify-content: center;
  gap: 0.2rem;
  container-type: inline-size;
  border-inline: var(--parting) solid transparent;
  background-clip: padding-box;
  font-size: 0.75rem;

  .word { overflow: hidden; text-overflow: ellipsis; white-space: nowrap }
  svg { flex: none; width: 0.7rem; height: 0.7rem }
}

/* As a cell narrows, it loses its icon, then has just initials, and at last only its color. */
.brief { display: none; overflow: hidden }
@container (width < 4rem) { .copies .cell svg { display: none } }
@container (width < 3rem) { .cell .word { display: none } }
@container (0.8rem < width < 3rem) { .brief { display: inline } }

.matches .cell { border-radius: 4px }

.copies {
  height: 1.95rem;

  .cell { font-size: 0.8rem; font-weight: 600 }
  .cell:first-child { border-radius: 1rem 0 0 1rem }
  .cell:last-child { border-start-end-radius: 1rem; border-end-end-radius: 1rem }
}

.switch::before {
  content: "";
  position: absolute;
  z-index: 2;
  top: calc(50% - 5px);
  left: calc(-5px - var(--parting));
  box-sizing: border-box;
  width: 10px;
  height: 10px;
  border: 1.5px solid var(--card);
  background: var(--foreground);
  rotate: 45deg;
}

.cousin {
  overflow: hidden;
  border-radius: 1rem;
  background-color: var(--well);
  font-size: 0.7rem;

  .dot { width: 0.6rem; height: 0.6rem }
}

.checks .cell {
  border-radius: 4px;
  color: light-dark(#2d7a46, #74c98f);

  svg { width: 0.95rem; height: 0.95rem }
  &.clash { background-color: var(--destructive); color: var(--card) }
}

.ruler {
  margin-bottom: -0.4rem;
  color: var(--muted-foreground);

  .lane-name { align-self: start; padding-inline-end: 0.9rem; font-size: 0.7rem }
  .track { height: 2.1rem; cursor: auto }
}

.tick {
  position: absolute;
  font-size: 0.7rem;
  translate: -50%;

  &::after {
    content: "";
    position: absolute;
    top: 100%;
    left: 50%;
    height: 4px;
    border-left: 1px solid;
  }
}

/* It's as wide as the chromosome, but only hears the pointer over a handle. */
.handles {
  position: absolute;
  inset: 0;
  cursor: ew-resize;
  pointer-events: none;

  &:has(.is-aimed-at.is-pinned) { cursor: not-allowed }
}

.handle {
  position: absolute;
  z-index: 2;
  bottom: -0.15rem;
  width: 1.25rem;
  height: 1.25rem;
  pointer-events: auto;
  touch-action: none;
  translate: -50%;

  &::before {
    content: "";
    position: absolute;
    inset: 0.4rem 0.3rem 0.1rem;
    background: var(--foreground);
    clip-path: polygon(0 0, 100% 0, 100% 50%, 50% 100%, 0 50%);
  }

  &.is-pinned::before { opacity: 0.3 }

  .readout {
    position: absolute;
    bottom: 1rem;
    left: 50%;
    display: none;
    padding: 0 0.4rem;
    border-radius: 4px;
    background: var(--foreground);
    color: var(--card);
    font-size: 0.75rem;
    white-space: nowrap;
    translate: -50%;
  }

  .handles:hover &.is-aimed-at .readout, &.is-held .readout { display: block }
}

/* It's behind the cells, since an outline is wide enough to hide a thin one. */
.columns-layer {
  position: absolute;
  z-index: -1;
  inset: 2.15rem 0 -0.25rem var(--names);
  pointer-events: none;

  span { position: absolute; inset-block: 0; border-radius: 6px }
  .is-clash { outline: 2px dashed var(--destructive); outline-offset: -1px }
  .is-selected { z-index: 1; outline: 2px solid var(--foreground); outline-offset: -1px }
}

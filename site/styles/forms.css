.match-form {
  display: flex;
  flex-flow: row wrap;
  align-items: end;
  gap: 0.6rem;
  max-width: none;

  > * { align-self: end; margin: 0 }
  label { flex: 1 1 9rem; min-width: 0 }
  .position { flex: 1 1 5rem }
  input, select { width: 100% }
}

.blanks { justify-self: start; text-align: start; white-space: normal }

.side-by-side {
  display: flex;
  flex-wrap: wrap;
  gap: 0.6rem;

  label { flex: 1 1 8rem; min-width: 0; overflow-wrap: anywhere }
  &.halves label { flex-basis: 40% }
  input, select { width: 100% }
}

dialog.roomy { width: min(34rem, 100vw - 1.5rem); max-width: none }

.cousin-list {
  --background: var(--card);

  td { white-space: normal; overflow-wrap: anywhere }
  td:has(button) { white-space: nowrap }
  td button { margin-inline: 0 }
}

.help {
  h2 { outline: none }
  p { color: inherit }
  ol { display: grid; gap: 0.4rem; margin-block: 0.75rem; padding-inline-start: 1.2rem }
}

dialog h2 { font: 600 1.2rem var(--font-heading) }

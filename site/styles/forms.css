.match-form {
  display: flex;
  flex-flow: row wrap;
  align-items: end;
  gap: 0.6rem;
  max-width: none;

  > * { align-self: end; margin: 0 }
  label { flex: 1 1 9rem; min-width: 0 }
  .position { flex: 1 1 5rem }
  input, select { width: 100% }
}

.blanks { justify-self: start; text-align: start; white-space: normal }

.side-by-side {
  display: flex;
  flex-wrap: wrap;
  gap: 0.6rem;

  label { flex: 1 1 8rem; min-width: 0; overflow-wrap: anywhere }
  &.halves label { flex-basis: 40% }
  input, select { width: 100% }
}

dialog.roomy { width: min(34rem, 100vw - 1.5rem); max-width: none }

dialog.tables {
  width: min(46rem, 100vw - 1.5rem);

  form { grid-template-columns: minmax(0, 1fr); max-width: none }
  label, [role="alert"] { overflow-wrap: anywhere }
  #refusal { scroll-margin: 5rem }
  .slack input { width: 5rem }
  #slack-hint { margin-top: -0.6rem }
}

.table-fields {
  display: grid;
  gap: 0.6rem;
  grid-template-columns: repeat(auto-fit, minmax(min(13rem, 100%), 1fr));
  align-items: start;
}

.table-field {
  display: grid;
  gap: 0.2rem;
  grid-template-columns: minmax(0, 1fr);

  label { grid-template-columns: minmax(0, 1fr) }
  button { justify-self: start }

  textarea {
    field-sizing: fixed;
    width: 100%;
    height: 4.75rem;
    min-height: 0;
    text-overflow: clip;
    font: 0.8rem / 1.3 ui-monospace, monospace;
  }
}

.preview {
  display: grid;
  gap: 0.6rem;
  grid-template-columns: minmax(0, 1fr);
  padding-top: 1rem;
  border-top: 1px solid var(--border);
  scroll-margin: 1.5rem;

  > div { max-width: 18rem }
  h3 { outline: none }
  h3, p { margin: 0 }
  td { height: auto; padding-block: 0.2rem }
  footer { display: flex; justify-content: end }
}

.cousin-list {
  --background: var(--card);

  td { white-space: normal; overflow-wrap: anywhere }
  td:has(button) { white-space: nowrap }
  td button { margin-inline: 0 }
}

.help {
  h2 { outline: none }
  p { color: inherit }
  ol, ul { display: grid; gap: 0.4rem; margin-block: 0.75rem; padding-inline-start: 1.2rem }
}

dialog h2 { font: 600 1.2rem var(--font-heading) }

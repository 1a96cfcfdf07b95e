.inspector {
  gap: 0.7rem;
  font-size: 0.85rem;

  > header { flex-wrap: nowrap; gap: 0.5rem; white-space: nowrap }
  .steps { display: flex; margin-inline-start: auto }
}

.verdict {
  padding: 0.5rem 0.7rem;
  border-radius: 8px;
  background: light-dark(#e9f5ec, #1b2f21);
  overflow-wrap: anywhere;

  &.is-clash { background: var(--clash-wash) }
  ul { margin: 0.25rem 0 0; padding-inline-start: 1.1rem }
}

.choices {
  display: grid;
  gap: 0.3rem;
  margin: 0;
  padding: 0;
  list-style: none;

  li {
    display: flex;
    flex-wrap: wrap;
    align-items: center;
    justify-content: space-between;
    gap: 0.15rem 0.5rem;
    margin: 0;
    overflow-wrap: anywhere;
  }

  small { flex-basis: 100%; color: var(--muted-foreground); line-height: 1.35 }
}

.copy-choices li:nth-child(odd) {
  margin-top: 0.15rem;
  padding-top: 0.5rem;
  border-top: 1px solid var(--border);
}

.swatches { display: flex; gap: 0.25rem }

.swatch {
  justify-content: start;
  gap: 0.35rem;
  min-width: 5.4rem;
  max-width: 9rem;
  padding-inline: 0.5rem;

  .name { overflow: hidden; text-overflow: ellipsis; white-space: nowrap }

  &[aria-pressed="true"] {
    border-color: var(--tone);
    background: var(--tone);
    color: var(--on-tone);

    .dot { background: var(--on-tone) }
  }
}

.extent {
  display: grid;
  gap: 0.3rem;
  padding-top: 0.7rem;
  border-top: 1px solid var(--border);

  .ends { display: flex; flex-wrap: wrap; align-items: end; gap: 0.4rem }
  label { flex: 1 1 3rem; gap: 0.1rem; font-size: 0.75rem }
  input { width: 100%; min-height: 0; padding-block: 0.2rem }
  small { color: var(--muted-foreground) }
}

.toolbar {
  display: flex;
  flex-wrap: wrap;
  gap: 0.5rem 1rem;
  padding-bottom: 0.85rem;
  border-bottom: 1px solid var(--border);

  fieldset {
    display: flex;
    flex-flow: row wrap;
    gap: 0.25rem;
    margin: 0;
    padding: 0;
    border: 0;
  }

  legend {
    margin-bottom: 0.25rem;
    padding: 0;
    font-size: 0.7rem;
    font-weight: 600;
    letter-spacing: 0.04em;
    text-transform: uppercase;
    color: var(--muted-foreground);
  }
}

.tool {
  gap: 0.35rem;
  padding-inline: 0.55rem;

  .name { overflow: hidden; max-width: 7rem; text-overflow: ellipsis; white-space: nowrap }

  &[aria-pressed="true"] {
    border-color: var(--foreground);
    background: var(--well);
    box-shadow: 0 0 0 1px var(--foreground);
  }
}

.dot {
  display: inline-block;
  flex: none;
  width: 0.85rem;
  height: 0.85rem;
  border-radius: 50%;

  &:not([class*="match-"]) { background: var(--tone) }
}

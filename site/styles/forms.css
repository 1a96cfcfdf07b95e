.match-form {
  display: flex;
  flex-flow: row wrap;
  align-items: end;
  gap: 0.6rem;
  max-width: none;

  > * { margin: 0 }
  label { flex: 1 1 9rem; min-width: 0 }
  .position { flex: 1 1 5rem }
  input, select { width: 100% }
}

.blanks { justify-self: start; text-align: start; white-space: normal }

@media (max-width: 40rem) {
  .page { padding-inline: 0.5rem }
  .panel { padding-inline: 0.75rem }
  .fill-choice { margin-inline-start: 0 }
  .fill-choice button { padding-inline: 0.45rem }
  .hint { flex-wrap: wrap }
  .hint p { flex-basis: 70% }

  .masthead .actions {
    flex: 1 1 100%;
    justify-content: space-between;

    > button { flex-direction: column; gap: 0.1rem; padding: 0.3rem 0.4rem; font-size: 0.75rem }
  }

  /* Each lane's name goes above it, which gives the chromosome the whole width. */
  .board { --names: 0rem }
  .lane { grid-template-columns: minmax(0, 1fr) }
  .lane-name { max-width: 100%; font-size: 0.7rem; text-align: start }
  .ruler .lane-name, .sibling .lane-name { display: none }
  .tick { font-size: 0.6rem }
  .columns-layer { opacity: 0.6 }

  .sibling h3 {
    position: static;
    max-width: 100%;
    font-size: 0.95rem;
    translate: none;

    &::after {
      content: " paternal above, maternal below" / "";
      font: 400 0.7rem var(--font-sans);
      color: var(--muted-foreground);
    }
  }

  .lane-name, .sibling h3 { justify-self: start; background: var(--card) }
}

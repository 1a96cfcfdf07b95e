.shares {
  display: grid;
  grid-template-columns: repeat(auto-fit, minmax(min(100%, 19rem), 1fr));
  gap: 1rem 2rem;
  padding-bottom: 1rem;
  border-bottom: 1px solid var(--border);

  h3 { margin: 0; font-size: 1rem; overflow-wrap: anywhere }
  small { font-weight: 400 }

  ul {
    display: flex;
    flex-wrap: wrap;
    gap: 0.1rem 0.8rem;
    margin: 0;
    padding: 0;
    list-style: none;
    font-size: 0.8rem;
  }

  li { display: flex; align-items: center; gap: 0.3rem; margin: 0 }
  .dot { width: 0.6rem; height: 0.6rem }
}

.share-bar {
  display: flex;
  overflow: hidden;
  height: 0.8rem;
  margin-block: 0.35rem;
  border-radius: 0.4rem;
  background: var(--well);

  span { background: var(--tone) }
}

.thumbnails { display: flex; flex-wrap: wrap; gap: 0.35rem }

.thumbnail {
  display: grid;
  gap: 0.2rem;
  width: auto;
  padding: 0.35rem 0.55rem 0.55rem;
  border-radius: 8px;

  &:hover { background: var(--paper) }
  &[aria-current="true"] { box-shadow: inset 0 0 0 2px var(--foreground) }

  .caption { display: flex; gap: 0.6rem; font-size: 0.8rem; font-weight: 600 }
  .danger { display: flex; align-items: center; gap: 0.15rem }
  .picture { height: 52px; shape-rendering: crispEdges }

  rect { fill: var(--tone) }
  .blank { fill: var(--well) }
  .likely { opacity: 0.55 }
  .guessed { opacity: 0.25 }
}

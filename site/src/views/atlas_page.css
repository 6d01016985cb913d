dialog.atlas {
  --ink: #33223a;
  --faded-ink: #65525e;
  width: min(76rem, 100vw - 1rem);
  max-width: none;
  max-height: calc(100dvh - 1rem);
  background: #f5ead0;
  color: var(--ink);
  color-scheme: light;

  .key { margin: 0.4rem 0 0.8rem; color: var(--faded-ink); font-size: 0.8rem; text-align: center; }
  .triumph { color: var(--ink); font: 1.1rem/1.4 var(--serif); }
}

header {
  display: flex;
  align-items: center;
  justify-content: space-between;
  gap: 1rem;
}

.pages {
  display: flex;
  flex-wrap: wrap;
  gap: 1rem 2rem;

  > section { flex: 1 1 17rem; }
  > .journey { flex: 9 1 30rem; min-width: 0; }
}

/* The zoom buttons sit in the bottom corner, so this gives them a row below the map. */
.journey :global(.zoomable) { padding-bottom: 3rem; }

/* On a phone the map takes the page's margins too, to make room for the names. */
@media (max-width: 30rem) {
  .journey :global(.zoomable) { margin-inline: -1.5rem; }
}

h3 {
  margin: 0 0 0.5rem;
  font: italic 1.3rem var(--serif);
}

.years, .landmarks {
  display: grid;
  grid-template-columns: repeat(auto-fill, minmax(min(100%, 20rem), 1fr));
  gap: 0.6rem 1rem;
  margin: 0;
  padding: 0;
  list-style: none;

  li { display: grid; align-content: start; margin: 0; }
  b { font: 1.05rem var(--serif); }
  small { color: var(--faded-ink); }
}

.years li {
  padding-left: 0.7rem;
  border-left: 4px solid;
}

.charted {
  b { font-weight: bold; }
  small { font-style: italic; }
}

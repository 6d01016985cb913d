dialog.atlas {
  --ink: #33223a;
  --faded-ink: #65525e;
  width: min(76rem, 100vw - 1rem);
  max-width: none;
  max-height: calc(100dvh - 1rem);
  background: #f5ead0;
  color: var(--ink);
  color-scheme: light;

  .key { margin: 0.4rem 0 0.8rem; color: var(--faded-ink); font-size: 0.8rem; text-align: center; }
  .triumph { margin: 0 0 0.8rem; color: var(--ink); font: 1.1rem/1.4 var(--serif); }
}

header {
  display: flex;
  align-items: center;
  justify-content: space-between;
  gap: 1rem;
}

.pages {
  --map-room: calc(100dvh - 10rem);
  --list-room: 22rem;
  display: grid;
  grid-template-columns: 100%;
  column-gap: 2rem;

  > section { margin-bottom: 1rem; }
}

/* The hauls lie beside the map, which is no taller than the room that's left for it. */
@media (orientation: landscape) and (width > 30rem) {
  .pages {
    grid-template-columns:
      clamp(19rem, 2 * var(--map-room), 100% - var(--list-room))
      minmax(0, 1fr);
    grid-template-rows: auto 1fr;
  }

  .journey { grid-area: 1 / 1 / span 2; }
}

/* The zoom buttons sit in the bottom corner, so this gives them a row below the map. */
.journey :global(.zoomable) { padding-bottom: 3rem; }

/* On a phone the map takes the page's margins too, to make room for the names. */
@media (max-width: 30rem) {
  .journey :global(.zoomable) { margin-inline: -1.5rem; }
}

h3 {
  margin: 0 0 0.5rem;
  font: italic 1.3rem var(--serif);
}

.years, .landmarks {
  display: grid;
  grid-template-columns: repeat(auto-fill, minmax(min(100%, 20rem), 1fr));
  gap: 0.6rem 1rem;
  margin: 0;
  padding: 0;
  list-style: none;

  li { display: grid; align-content: start; margin: 0; }
  b { font: 1.05rem var(--serif); }
  small { color: var(--faded-ink); }
}

.years li {
  padding-left: 0.7rem;
  border-left: 4px solid;
}

.charted {
  b { font-weight: bold; }
  small { font-style: italic; }
}

/* On a small screen, the headings leave room to see that there are hauls. */
@media (max-width: 23rem), (max-height: 30rem) {
  dialog.atlas {
    padding-block: 0.6rem;

    h2 { font-size: 1.4rem; }
    .triumph { margin-bottom: 0.4rem; font-size: 0.95rem; line-height: 1.2; }
  }

  header { margin-bottom: 0.4rem; }
}

@media (max-height: 30rem) and (width > 30rem) {
  dialog.atlas { padding-inline: 1rem; }
  .pages { --map-room: calc(100dvh - 7.6rem); --list-room: 18rem; column-gap: 1rem; }
}

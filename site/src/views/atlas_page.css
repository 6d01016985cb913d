dialog.atlas {
  --ink: #33223a;
  --faded-ink: #65525e;
  width: min(62rem, 100vw - 1rem);
  max-width: none;
  max-height: calc(100dvh - 1rem);
  background: #f5ead0;
  color: var(--ink);
  color-scheme: light;

  .key { margin-top: -0.5rem; color: var(--faded-ink); font-size: 0.8rem; text-align: center; }
  .triumph { color: var(--ink); font: 1.1rem/1.4 var(--serif); }
}

/* On most screens, this leaves room to show the lists without scrolling. */
.map {
  width: min(100%, max(30rem, 200dvh - 54rem));
  margin-inline: auto;
}

header {
  display: flex;
  align-items: center;
  justify-content: space-between;
  gap: 1rem;
}

.pages {
  display: flex;
  flex-wrap: wrap;
  gap: 1rem 2rem;

  section { flex: 1 1 16rem; }
  section + section { flex: 2 1 32rem; }
}

h3 {
  margin: 0 0 0.5rem;
  font: italic 1.3rem var(--serif);
}

.years, .landmarks {
  display: grid;
  grid-template-columns: repeat(auto-fill, minmax(15rem, 1fr));
  gap: 0.6rem 1rem;
  margin: 0;
  padding: 0;
  list-style: none;

  li { display: grid; align-content: start; margin: 0; }
  b { font: 1.05rem var(--serif); }
  small { color: var(--faded-ink); }
}

.years li {
  padding-left: 0.7rem;
  border-left: 4px solid;
}

.charted {
  b { font-weight: bold; }
  small { font-style: italic; }
}

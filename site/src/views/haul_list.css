.hauls {
  display: grid;
  gap: 0.4rem;
  margin: 0;
  padding: 0;
  list-style: none;
}

li {
  display: grid;
  grid-template-columns: 1fr auto;
  align-items: center;
  gap: 0 0.5rem;
  margin: 0;
  padding: 0.35rem 0.6rem;
  border-radius: 0.5rem;
  background: rgb(255 255 255 / 0.4);

  &.chosen { box-shadow: inset 0 0 0 2px var(--errand); }
}

.prize, .ends { grid-column: 1 / -1; }
.prize { margin: 0; }
b { color: var(--ink); font: 1.05rem var(--serif); }
small { color: var(--faded-ink); }
.state { color: var(--ink); font-weight: bold; }

button:enabled { background: var(--ink); color: var(--cream); }

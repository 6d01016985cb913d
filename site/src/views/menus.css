.title {
  position: absolute;
  inset: 0 auto 0 0;
  display: grid;
  align-content: safe center;
  justify-items: start;
  gap: clamp(0.8rem, 3.2vh, 1.8rem);
  width: 45%;
  padding: 1rem 1rem 1rem 6vw;
  overflow-y: auto;
}

h1 {
  margin: 0;
  font: clamp(2.2rem, min(6.4vw, 11vh), 6rem)/0.98 var(--serif);

  span { display: block; font-style: italic; color: var(--amber); }
}

.lede {
  margin: 0;
  max-width: 28rem;
  font: clamp(1rem, 1.6vw, 1.25rem)/1.4 var(--serif);
}

.title button {
  height: auto;
  padding: 0.75rem 2.2rem;
  border-radius: 2rem;
  font-size: 1.1rem;
}

.primer {
  display: grid;
  gap: 0.55rem;
  padding: 0;
  list-style: none;
  color: var(--dim);

  b { color: var(--cream); }
  li { position: relative; margin: 0; padding-left: 1.8rem; }

  li::before {
    content: "";
    position: absolute;
    inset: 0.1em auto auto 0;
    width: 1.05rem;
    height: 1.2rem;
    background: var(--swatch);
    clip-path: polygon(50% 0, 100% 25%, 100% 75%, 50% 100%, 0 75%, 0 25%);
  }
}

.hauling b { color: var(--cream); }

/* Its own row keeps "Set out again" below the place where that button's question has its answers. */
.second-try {
  flex-basis: 100%;

  ~ :global(button) { flex-grow: 1; }
}

.ice { --swatch: linear-gradient(#27649a 50%, #bfdff2 50%); }
.clay { --swatch: linear-gradient(#d67c4c 50%, #5e3534 50%); }
.fruit { --swatch: radial-gradient(circle, #ffb63c 32%, #1f7050 36%); }
.road { --swatch: linear-gradient(90deg, #6a935c 28%, #d8c498 28% 72%, #6a935c 72%); }
.stone { --swatch: linear-gradient(90deg, #a8889c 50%, #5c4a74 50%); }

@media (max-width: 40rem) and (orientation: landscape) {
  .title button { padding-inline: 1rem; }
}

/* On a phone that's held sideways, the help takes the width, so that it needn't scroll as far. */
@media (max-height: 30rem) and (orientation: landscape) {
  dialog.paused {
    width: 48rem;
    padding-block: 0.7rem;

    > :not(:first-child) { margin-block: 0.5rem 0; }
    .primer { grid-template-columns: 1fr 1fr; gap: 0.2rem 1rem; }
  }
}

/* A finger's buttons are taller, and there may be two rows of them. */
@media (max-height: 24rem) {
  dialog.lost {
    width: 32rem;
    padding-block: 0.8rem;

    > p { margin-block: 0.5rem 0; }
    > footer { margin-top: 0.8rem; }
  }
}

@media (orientation: portrait) {
  .title {
    inset: 43% 0 0;
    width: auto;
    justify-content: center;
    gap: 0.9rem;
    padding: 0.5rem 1.4rem 1rem;
  }

  .title .primer { font-size: 0.8rem; }
}

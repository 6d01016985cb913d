/* A press on a reading goes through to the canvas, and steers. */
.dashboard {
  position: absolute;
  inset: 0;
  font-variant-numeric: tabular-nums;
  pointer-events: none;
  user-select: none;

  > * { position: absolute; }
  h1, h2, p { margin: 0; }
}

.vignette {
  inset: 0;
  background: radial-gradient(ellipse at center, transparent 50%, var(--tint));
  animation: appear 0.8s;
}

.heat { --tint: rgb(255 70 20 / 0.6); }
.cold { --tint: rgb(110 170 255 / 0.6); }
.wading, .hunger { --tint: rgb(150 10 40 / 0.7); }

@keyframes appear { from { opacity: 0; } }

.fortunes {
  inset: var(--edge) auto auto var(--edge);
  display: grid;
  grid-template-columns: 100%;
  gap: 0.3rem;
  width: min(15rem, 46vw, 100vw - 12.4rem);

  h1 { font: italic clamp(1.6rem, 5vmin, 2.5rem)/1.1 var(--serif); }
}

.gauge {
  display: grid;
  grid-template-columns: 3.1em 1fr 2.7em;
  align-items: center;
  gap: 0.4rem;

  b { font-weight: normal; text-align: right; }
}

.bar {
  height: 0.5rem;
  border-radius: 1rem;
  background: var(--rule);
  overflow: hidden;

  span { display: block; height: 100%; background: var(--fill); }
}

.circuit { --fill: var(--dim); }
.health { --fill: #f2748a; }
.stores { --fill: #ffb63c; }

.circling {
  width: min(15rem, 46vw);
  padding: 0.2rem 0.5rem;
  border-radius: 0.5rem;
  background: var(--glass);
  color: var(--amber);
  line-height: 1.2;
}

nav {
  inset: var(--edge) var(--edge) auto auto;
  display: flex;
  gap: 0.4rem;
  pointer-events: auto;

  button { border: 1px solid var(--rule); background: var(--glass); color: var(--cream); }
}

.goal {
  inset: calc(var(--edge) + 3.2rem) var(--edge) auto auto;
  max-width: 46vw;
  text-align: right;

  h2 { font: italic clamp(1rem, 2.8vmin, 1.35rem)/1.3 var(--serif); color: var(--beam); }
  .errand { color: color-mix(in srgb, var(--errand), white 55%); }

  /* On a phone, a haul's longer goal reaches down to the planet's pale rim. */
  &:has(.errand) { text-shadow: 0 0 2px var(--night), 0 0 4px var(--night), 0 0 8px var(--night); }
}

.thermometer {
  inset: auto auto var(--edge) var(--edge);
  width: 8.2rem;
  padding: 0.8rem;
  border-radius: 0.9rem;
  background: var(--glass);
  font-size: 0.8rem;

  .degrees { margin-top: 0.5rem; font: 1.7rem/1.2 var(--serif); }
  .latitude { color: var(--dim); }
}

.scale {
  position: relative;
  display: flex;
  flex-direction: column;
  height: clamp(6.5rem, 22vmin, 11rem);
  color: var(--dim);

  div {
    display: flex;
    flex-basis: 0;
    align-items: center;
    min-height: 0;
    padding-left: 0.7rem;
    border-left: 0.7rem solid var(--zone);
  }
}

.scorching { --zone: #e0432c; }
.baking { --zone: #eea050; }
.mild { --zone: #6a935c; }
.icy { --zone: #bfdff2; }
.freezing { --zone: #4650b4; }

.needle {
  position: absolute;
  left: -0.3rem;
  width: 1.3rem;
  height: 4px;
  margin-bottom: -2px;
  border-radius: 2px;
  background: white;
  box-shadow: 0 0 0 2px var(--night);
}

.advice {
  inset: auto 12.5rem var(--edge);
  display: grid;
  justify-content: center;

  p {
    padding: 0.6rem 1.3rem;
    border-radius: 1.4rem;
    background: var(--glass);
    font: 1.15rem/1.3 var(--serif);
    text-align: center;
  }
}

@media (max-width: 40rem) {
  .dashboard { font-size: 0.78rem; }
  .thermometer { width: 7.2rem; font-size: 0.7rem; }
  .advice { inset-inline: 8.6rem; }
  .advice p { font-size: 1rem; }
}

@media (max-width: 40rem) and (orientation: portrait) {
  .advice { inset: 9rem var(--edge) auto; }

  /* A haul's goal takes two lines here, and may take three in a wide font. */
  :is(.fortunes:has(.circling), .goal:has(.errand)) ~ .advice { top: 10.8rem; }
}

/* With no room between the gauges and the thermometer, the note goes at the Circuit gauge's end. */
@media (max-height: 30rem) and (orientation: landscape) {
  .circling {
    position: absolute;
    inset: 0 auto auto calc(100% + 0.5rem);
    width: 8.6rem;
    font-size: 0.78rem;
  }

  .goal:has(.errand) { max-width: clamp(9.5rem, 100vw - 26rem, 46vw); }
}

@media (max-height: 22rem) {
  .thermometer { padding-block: 0.4rem; }
}

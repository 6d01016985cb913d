@import "stet/look";

@palette { color: #ffb15e }

:root {
  --serif: "Iowan Old Style", "Palatino Linotype", Palatino, Georgia, "Liberation Serif", serif;
  --font-heading: var(--serif);
  --edge: clamp(0.7rem, 2vw, 1.6rem);
  --night: #100e26;
  --panel: #1d1838;
  --glass: rgb(20 15 44 / 0.78);
  --cream: #fff1dc;
  --dim: #c9bcd8;
  --amber: #ffb15e;
  --beam: #a8ffee;
  --errand: #ff5ce1;
  --rule: rgb(255 241 220 / 0.16);
}

main {
  position: fixed;
  inset: 0;
  overflow: hidden;
  background: var(--night);
  color: var(--cream);
}

.stage {
  position: absolute;
  inset: 0;
  width: 100%;
  height: 100%;
  touch-action: none;
  user-select: none;

  &.enlarged { touch-action: pinch-zoom; }
}

button.primary {
  background: var(--amber);
  color: #2a1424;
}

dialog {
  border: 1px solid var(--rule);
  background: var(--panel);
  color: var(--cream);

  h2 { font: italic 1.9rem/1.15 var(--serif); }
  footer button:not(.primary, .danger) { background: var(--rule); }

  /* Stet's notices move into an open dialog, and have colors of their own. */
  p:where(:not(#notices *)) { color: var(--dim); }
}

/* News goes in the sky, where it hides none of the ground. */
.toasts {
  --toasts-inset: 0.7rem 0 auto;
  margin-inline: auto;
}

/* On a phone, it would cover a dialog's buttons. */
:root:has(:modal) .toasts { visibility: hidden; }

.toast {
  border-color: var(--amber);
  background: var(--panel);
  color: var(--cream);
  font: 1.05rem/1.35 var(--serif);
}

/* With no room between the gauges and the buttons, news lies over the next landmark's name. */
@media (max-width: 60rem), (max-height: 30rem) {
  .toasts {
    --toasts-inset: calc(var(--edge) + 2.8rem) var(--edge) auto auto;
    width: min(21rem, 50vw - 3.5rem);
  }

  .toast { font-size: 0.9rem; }
}

/* On an upright phone, it lies over the small map. */
@media (max-width: 40rem) and (orientation: portrait) {
  .toasts {
    --toasts-inset: auto var(--edge) var(--edge) auto;
    width: calc(100vw - 9.3rem);
  }
}

canvas {
  display: block;
  width: 100%;
  height: auto;
}

.whole-map { aspect-ratio: 2; }

.chart { position: relative; }

.pins {
  position: absolute;
  inset: 0;
  container-type: inline-size;
  user-select: none;
}

/* What's pinned grows more slowly than the land, so zooming in uncovers what it hides. */
.pin {
  position: absolute;
  left: calc(var(--x) * 100%);
  top: calc(var(--y) * 100%);
  scale: var(--pin-scale);

  > * { position: absolute; }
}

/* A name is centered on its mark, unless that would take it off a side of the map. */
.name {
  --clearance: calc(1.2cqw / var(--pin-scale));
  top: var(--clearance);
  translate: clamp(var(--x) * -100cqw, -50%, (1 - var(--x)) * 100cqw - 100%);
  padding-inline: 1.5px;
  border-radius: 3px;
  background: var(--glass);
  color: var(--cream);
  font: italic max(12px, 1.6cqw)/1.1 var(--serif);
  white-space: nowrap;

  &.above { top: auto; bottom: var(--clearance); }
  &.wanted { background: var(--errand); color: var(--night); }
}

.village, .stop {
  aspect-ratio: 1;
  translate: -50% clamp(var(--y) * -50cqw, -50%, (1 - var(--y)) * 50cqw - 100%);
  border-radius: 50%;
}

.village {
  width: max(8px, 1.7cqw);
  border: max(1px, 0.25cqw) solid #2a1c40;
  background: white;
}

.stop {
  width: max(13px, 2.8cqw);
  border: max(2px, 0.45cqw) solid var(--errand);
  box-shadow: 0 0 0 1px #2a1c40, inset 0 0 0 1px #2a1c40;
}

.strip {
  position: absolute;
  inset: auto var(--edge) var(--edge) auto;
  width: min(166px, 29vmin);
  margin: 0;
  padding: 8px;
  border-radius: 0.9rem;
  background: var(--glass);

  canvas { border-radius: 0.45rem; }
}

figcaption {
  display: flex;
  justify-content: space-between;
  margin: 0.3rem 0 0;
  color: var(--dim);
  font-size: min(0.75rem, 2.4vmin);
}

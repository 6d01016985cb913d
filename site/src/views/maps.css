canvas {
  display: block;
  width: 100%;
  height: auto;
}

.whole-map { aspect-ratio: 2; }

.strip {
  position: absolute;
  inset: auto var(--edge) var(--edge) auto;
  width: min(166px, 29vmin);
  margin: 0;
  padding: 8px;
  border-radius: 0.9rem;
  background: var(--glass);

  canvas { border-radius: 0.45rem; }
}

figcaption {
  display: flex;
  justify-content: space-between;
  margin: 0.3rem 0 0;
  color: var(--dim);
  font-size: min(0.75rem, 2.4vmin);
}

.block, .gap {
  display: block;
  width: 100%;
  height: auto;
  aspect-ratio: var(--block-shape, 15 / 21);
}

.gap {
  background: linear-gradient(transparent 38%, var(--thread) 0 62%, transparent 0) 0 0 / 100% max(12.5%, 5px);
}

.swatch {
  display: grid;
  grid-auto-flow: column;
  grid-auto-columns: minmax(0, 1.45rem);
  justify-content: center;
  width: 100%;
  height: 2rem;
}

.swatch .block {
  height: 2rem;
}

@media (forced-colors: active) {
  .gap { --thread: GrayText; forced-color-adjust: none; }
}

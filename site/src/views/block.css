.block, .gap {
  display: block;
  width: 100%;
  height: auto;
  aspect-ratio: var(--block-shape, 15 / 21);
}

.gap {
  background: linear-gradient(transparent 38%, var(--thread) 0 62%, transparent 0) 0 0 / 100% 12.5%;
}

.guide {
  display: grid;
  gap: 0.4rem;
  margin-bottom: -1rem;
  padding-top: 0.2rem;
  overflow-y: clip;
}

.hint {
  display: grid;
  grid-template-columns: var(--place-columns);
  justify-content: center;
}

.group, .copy {
  position: relative;
  grid-row: 1;
  grid-column: var(--first) / span var(--size);
  height: 10px;
  margin-inline: 1px;
}

.group {
  border: var(--bracket);
  border-top: none;
}

.copy {
  border: 1px solid var(--foreground);
  background: repeating-linear-gradient(135deg, var(--foreground) 0 2px, transparent 2px 6px);
  forced-color-adjust: none;
}

/* A fine thread leads up from each end of a mark to the blocks that it marks. */
.group::before, .copy::before {
  content: "";
  position: absolute;
  inset: -20rem -4px 100%;
  border-inline: 1px solid var(--thread);
}

.copy::before {
  inset-inline: -2px;
}

.caption {
  z-index: 1;
  display: flex;
  grid-row: 2;
  grid-column: 1 / -1;
}

/* These shrink equally, which centers the label on its copy as nearly as the strip's ends allow. */
.caption::before, .caption::after { content: ""; }
.caption::before { flex: 0 calc(100 - var(--middle)) calc(var(--middle) * 1%); }
.caption::after { flex: 0 var(--middle) calc(100% - var(--middle) * 1%); }

.label {
  display: flex;
  flex: none;
  flex-wrap: wrap;
  align-items: center;
  gap: 0 0.3em;
  max-width: 100%;
  padding: 0.1rem 0.2rem;
  background: var(--sand);
  font-size: clamp(0.85rem, 2.2vw, 1.05rem);
  font-weight: 600;
  line-height: 1.3;
  white-space: nowrap;
}

.named {
  display: flex;
  align-items: center;
  gap: 0.3em;
}

.dye {
  --block-shape: 15 / 21;
  width: 1em;
}

@media (forced-colors: active) {
  .copy { --foreground: CanvasText; }
}

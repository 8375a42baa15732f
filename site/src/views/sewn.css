figure, .cloth, .line {
  margin: 0;
  padding: 0;
}

.line {
  --bead: clamp(5px, 1.1vw, 12px);
  display: grid;
  grid-template-columns: var(--blocks-width, 3.2em) minmax(0, 1fr) calc(var(--bead) * 9.5);
  align-items: center;
  gap: clamp(0.25rem, 1.2vw, 0.9rem);
  font-size: clamp(0.7rem, 1.8vw, 1rem);
  font-variant-numeric: tabular-nums;
  line-height: 1.2;
}

.heads {
  margin-bottom: 0.3rem;
  font-weight: 600;
}

.blocks {
  text-align: end;
}

.paired {
  --blocks-width: 3.6em;
}

.guided {
  display: block;
  color: var(--primary-text);
}

.fringed {
  display: flex;
  align-self: stretch;
  padding-inline: 2%;
  background: linear-gradient(transparent 30%, #c4892b 0 70%, transparent 0) 0 0 / 100% 12.5%;
}

.fringed svg {
  width: 100%;
  height: 100%;
  min-height: 1.7rem;
}

.ideas {
  display: grid;
  gap: 2px;
}

.beads {
  display: flex;
  gap: calc(var(--bead) / 5);
}

.beads span {
  width: var(--bead);
  height: var(--bead);
  border: 1px solid var(--primary-text);
  border-radius: 50%;
}

.beads .carried {
  background: var(--primary-text);
}

figcaption {
  margin-top: 0.9rem;
  color: var(--muted-foreground);
  font-size: 0.875rem;
  text-align: center;
}

@media (forced-colors: active) {
  .beads .carried { background: CanvasText; }
}

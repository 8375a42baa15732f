.comparison {
  display: grid;
  grid-template-columns: minmax(0, calc(var(--columns) * 3rem));
  justify-content: center;
  gap: 0.3rem;
  padding: 0.7rem 0.4rem;
  border-radius: 6px;
  background: var(--sand);
}

.comparison > div {
  display: grid;
  grid-template-columns: repeat(var(--columns), minmax(0, 1fr));
}

.owner {
  font-size: 0.85rem;
  font-weight: 600;
}

#marks span {
  justify-self: center;
  width: min(1.4rem, 90%);
  border-radius: 1rem;
  color: var(--right);
  font-size: min(1rem, (100vw - 3rem) / var(--columns));
  font-weight: 700;
  line-height: 1.4rem;
  text-align: center;
}

#marks .error {
  background: var(--wrong);
  color: var(--paper);
}

.ideas {
  display: grid;
  gap: 0.55rem;
  margin: 0;
  padding: 0;
}

.ideas li {
  display: grid;
  grid-template-columns: 1.25rem minmax(0, 24rem) minmax(0, 1fr);
  align-items: center;
  gap: 0.1rem 0.5rem;
  margin: 0;
}

.outcome {
  display: flex;
  color: var(--right);
}

.lost, .lost .outcome {
  color: var(--wrong);
}

.stand-ins {
  display: block;
}

.so-far {
  display: grid;
  grid-template-columns: repeat(16, minmax(0, 1.7rem));
}

.earlier :global(svg) {
  opacity: 0.2;
}

.source {
  box-shadow: 0 3px var(--primary-text);
}

.source :global(svg) {
  opacity: 0.5;
}

@media (width < 53.75em) {
  .ideas li { grid-template-columns: 1.25rem minmax(0, 1fr); }
  .so-far { grid-column: 2; }
}

@media (forced-colors: active) {
  .source, #marks .error { forced-color-adjust: none; }
  .source { box-shadow: 0 3px CanvasText; }
  #marks .error { background: CanvasText; color: Canvas; }
}

.how {
  display: grid;
  grid-template-columns: repeat(auto-fit, minmax(min(13rem, 100%), 1fr));
  gap: 1rem 2.5rem;
  margin: 0;
  padding: 0;
  list-style: none;
}

.how li {
  margin: 0;
  color: var(--muted-foreground);
}

.how h3 {
  color: var(--foreground);
  font-size: 1.1rem;
}

.how h3::before {
  content: counter(list-item) ". ";
  color: var(--primary-text);
}

.example {
  display: grid;
  grid-auto-flow: column;
  align-items: center;
  justify-content: start;
  gap: 0.5rem;
  margin-bottom: 0.5rem;
  color: var(--foreground);
  font-family: var(--font-heading);
}

.countdown {
  display: grid;
  justify-items: center;
  gap: 0.5rem;
  color: var(--muted-foreground);
  font-variant-numeric: tabular-nums;
}

.ticks {
  display: grid;
  grid-auto-flow: column;
  grid-auto-columns: minmax(0, 1.5rem);
  gap: 4px;
}

.ticks span {
  height: 6px;
  border-radius: 3px;
  background: var(--primary-text);
  transition: background 0.4s;
}

.ticks .spent {
  background: var(--sand);
}

@media (width < 25em) {
  .segmented button { padding-inline: 0.5rem; }
}

@media (width < 20em) {
  .row, .segmented { width: 100%; }
  .segmented { display: flex; flex-wrap: wrap; height: auto; }
  .segmented button { flex: auto; }
}

@media (forced-colors: active) {
  .ticks span { border: 1px solid CanvasText; background: CanvasText; }
  .ticks .spent { background: Canvas; }
}

.charts {
  display: grid;
  grid-template-columns: repeat(auto-fit, minmax(min(17rem, 100%), 1fr));
  gap: 0.8rem;
}

figure {
  margin: 0;
  padding: 1rem;
  border-radius: var(--radius);
  background: var(--secondary);
}

figcaption {
  margin: 0 0 0.7rem;
  color: var(--foreground);
  font-size: 1rem;
  font-weight: 600;
}

dl {
  display: grid;
  grid-template-columns: auto minmax(0, 1fr);
  align-items: center;
  gap: 0.5rem 0.8rem;
  margin: 0;
}

dd {
  display: grid;
  grid-template-columns: minmax(0, 1fr) 2.8rem;
  align-items: center;
  gap: 0.3rem;
  margin: 0;
}

dd strong {
  text-align: end;
}

.carried {
  display: block;
  grid-column: 2;
  margin-top: -0.4rem;
  font-size: 0.875rem;
}

.count {
  font-weight: 700;
}

.track {
  background: var(--paper);
}

.fill {
  display: block;
  height: 1.1rem;
  background: repeating-linear-gradient(90deg, transparent 0 3px, #0002 0 4px), var(--bar);
}

#by-length { --bar: #3566d8; }
#by-steps { --bar: #d0281c; }
#by-notice { --bar: #138a43; }
.by-guide { --bar: #3566d8; }

@media (forced-colors: active) {
  .track { outline: 1px solid GrayText; }
  .fill { background: CanvasText; }
}

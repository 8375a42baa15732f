h3 {
  font-size: 1rem;
}

[aria-pressed="true"] {
  background: var(--primary);
  color: var(--primary-foreground);
}

.choices {
  display: grid;
  gap: 0.4rem;
}

.choices button {
  display: grid;
  grid-template-columns: minmax(0, 3fr) minmax(0, 2fr);
  height: auto;
  padding-block: 0.5rem;
  text-align: start;
  white-space: normal;
}

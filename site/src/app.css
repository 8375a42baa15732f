main {
  display: grid;
  grid-template-columns: minmax(0, 1fr);
  gap: 1.1rem;
  max-width: 72rem;
  margin-inline: auto;
  padding: 1rem clamp(0.4rem, 2vw, 1.5rem) 3rem;
}

main > header {
  display: flex;
  flex-wrap: wrap;
  align-items: baseline;
  justify-content: space-between;
  gap: 0 2rem;
  padding-inline: 0.4rem;
}

.scene {
  display: grid;
  grid-template-columns: minmax(0, 1fr);
}

h1 {
  font-size: clamp(1.4rem, 4vw, 1.9rem);
}

main > header p, main > footer {
  margin: 0;
  color: var(--muted-foreground);
}

main > footer {
  max-width: 46rem;
  margin: 0.5rem auto 0;
  font-size: 0.875rem;
  text-align: center;
  text-wrap: balance;
}

@media (width < 43.75em) {
  main > header p { display: none; }
}

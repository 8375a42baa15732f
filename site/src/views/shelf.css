.shelf {
  display: grid;
  grid-template-columns: repeat(auto-fill, minmax(min(17rem, 100%), 1fr));
  gap: 0.8rem;
}

.shelf button {
  display: grid;
  grid-template-columns: minmax(0, 1fr);
  grid-template-rows: 1fr;
  gap: 0.3rem;
  height: auto;
  padding: 0.8rem;
  white-space: normal;
}

.shelf svg {
  width: 100%;
  height: auto;
}

/* In a low window the picture gives up its sky, to leave room for the loom. */
svg {
  grid-area: 1 / 1;
  width: 100%;
  height: auto;
  min-height: 6.5rem;
  max-height: max(9.5rem, 100vh - 32.5rem);
}

/* Notices take more lines in a narrow window, and have to fit on the picture. */
@media (width < 20em) {
  svg { min-height: 8.25rem; }
}

.apprentice {
  transform: translate(404px, 208px) scaleX(-1);
}

/* This lasts as long as crossing_time in game.stet. */
.crossing {
  transform: translate(600px, 208px);
  animation: cross 3s linear forwards;
}

@keyframes cross {
  from { transform: translate(404px, 208px); }
  to { transform: translate(835px, 208px); }
}

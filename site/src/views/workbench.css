.woven, .place {
  position: relative;
  display: block;
  min-width: 0;
  min-height: 0;
  padding: 0;
  border-radius: 0;
}

.woven:focus-visible {
  z-index: 1;
}

.woven > span {
  display: block;
  animation: weave-in 0.25s steps(8);
}

@keyframes weave-in {
  from { clip-path: inset(0 100% 0 0); }
  to { clip-path: inset(0); }
}

/* These join up into a bracket under the group. */
.grouped::after {
  content: "";
  position: absolute;
  inset: calc(100% + 5px) 0 auto;
  height: 10px;
  border-bottom: var(--bracket);
}

.first::after { border-left: var(--bracket); }
.last::after { border-right: var(--bracket); }

.place:not(.spare) {
  background: #7a4a2620;
  box-shadow: inset 0 0 0 1px var(--thread);
}

.spare {
  visibility: hidden;
}

.toolbar {
  display: flex;
  flex-wrap: wrap;
  justify-content: space-between;
  gap: 0.4rem 1rem;
}

.toolbar .row:first-child {
  flex-wrap: nowrap;
}

.controls {
  display: grid;
  grid-template-columns: repeat(auto-fit, minmax(min(24rem, 100%), 1fr));
  gap: 0.6rem 2rem;
}

.tiles {
  display: grid;
  grid-auto-flow: column;
  grid-auto-columns: minmax(0, 1fr);
  gap: clamp(0.2rem, 1vw, 0.5rem);
}

.tile {
  position: relative;
  display: grid;
  grid-template: 3.5rem auto / minmax(0, 1fr);
  place-items: center;
  gap: 0.3rem;
  height: auto;
  padding: 0.55rem 0.3rem 0.4rem;
  white-space: normal;
  touch-action: manipulation;
}

.tile small {
  color: var(--muted-foreground);
}

.sample {
  width: 2.5rem;
}

.name {
  display: flex;
  align-items: center;
  gap: 0.4rem;
}

/* The buttons below mustn't move under a finger as these words change. */
@media (width < 53.75em) {
  .toolbar .row:first-child {
    width: 100%;
    min-height: 3rem;
  }
}

/* This keeps the three buttons on one line. */
@media (width < 25em) {
  .toolbar .ghost { padding-inline: 0.3rem; }
}

/* There's no room for six names in a row, or for three with their icons. */
@media (width < 20em) {
  .tiles { grid-auto-flow: row; }
  .dyes { grid-template-columns: repeat(3, minmax(0, 1fr)); }
  .copies .tile { grid-template: 2.4rem / minmax(0, 1fr) auto; padding: 0.3rem 0.5rem; }
}

@media (forced-colors: active) {
  .place { outline: 1px solid CanvasText; outline-offset: -1px; }
}

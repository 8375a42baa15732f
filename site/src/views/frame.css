.frame {
  --beam: clamp(4px, 1.2vw, 14px);
  --place-columns: repeat(var(--places), calc(100% / var(--most-places)));
  position: relative;
  padding: 1.6rem var(--beam);
  border-radius: 6px;
  background: var(--sand);
}

.frame::before, .frame::after {
  content: "";
  position: absolute;
  inset-block: -5px;
  width: var(--beam);
  border-radius: 5px;
  background: linear-gradient(90deg, #5b3418, #a06a38 45%, var(--wood));
}

.frame::before { left: 0; }
.frame::after { right: 0; }

.warp {
  position: relative;
  display: grid;
  grid-template-columns: var(--place-columns);
  justify-content: center;
  background: linear-gradient(transparent 42%, var(--thread) 0 calc(42% + 1.5px), transparent 0) 0 0 / 100% 12.5%;
}

.strut {
  aspect-ratio: var(--block-shape, 15 / 21);
}

.cover {
  position: absolute;
  inset: -0.7rem 0;
  grid-column: 1 / -1;
  display: grid;
  place-items: center;
  margin: 0;
  border-radius: 3px;
  background: repeating-linear-gradient(90deg, #26305c 0 18px, #313d70 0 21px, #26305c 0 24px, #313d70 0 27px);
  box-shadow: 0 4px 10px #0005;
  color: #fdf3dc;
  font: italic 1.15rem var(--font-heading);
}

@media (width < 43.75em) {
  .frame { --place-columns: repeat(var(--places), minmax(0, 1fr)); }
  .warp { --block-shape: calc(7 / var(--places)); }
}

@media (forced-colors: active) {
  .cover { outline: 1px solid; }
}

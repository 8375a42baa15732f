@import "stet/look";

@palette { color: #a8381c; gray: warm }

:root {
  --font-size: 1rem;
  --font-heading: "Iowan Old Style", Charter, Georgia, "DejaVu Serif", serif;
  --radius: 10px;

  --page: light-dark(#f6ead2, #191310);
  --paper: light-dark(#fffaf0, #271e19);
  --sand: light-dark(#eedfc0, #463629);
  --thread: light-dark(#b99f72, #86704f);
  --secondary: light-dark(#f3e8d1, #3a2d24);
  --secondary-hover: light-dark(#ead9b6, #4a3a2e);
  --accent: var(--secondary-hover);
  --muted: light-dark(#f3e8d1, #3a2d24);
  --popover: var(--paper);
  --wood: #7a4a26;
  --right: light-dark(#126b36, #6fd394);
  --wrong: light-dark(#b3210f, #ff927f);

  /* The line of the bracket that marks a group, and nothing else. */
  --bracket: 3px solid var(--primary-text);
}

html, body {
  background: var(--page);
}

h1, h2, h3 {
  font-family: var(--font-heading);
  letter-spacing: -0.015em;
}

h2 {
  font-size: clamp(1.2rem, 3vw, 1.5rem);
}

hgroup h3 {
  margin-top: 0.6rem;
  font-size: 1.2rem;
}

/* A heading takes the focus only to tell a screen reader that the screen has changed. */
h2:focus {
  outline: none;
}

.panel {
  display: grid;
  grid-template-columns: minmax(0, 1fr);
  align-content: start;
  gap: 1.1rem;
  padding: clamp(0.75rem, 2.4vw, 1.6rem);
  background: var(--paper);
}

.panel > header, .panel > footer {
  display: flex;
  flex-wrap: wrap;
  align-items: center;
  justify-content: space-between;
  gap: 0.6rem 1.5rem;
}

.framed {
  overflow: clip;
  border-radius: 14px;
  box-shadow: 0 1px 2px #40200a26, 0 10px 30px -14px #40200a59;
}

.panel button.primary {
  min-height: 2.75rem;
  padding-inline: 1.4rem;
}

dialog .stack > button {
  width: 100%;
  height: auto;
  min-height: 2.5rem;
  padding-block: 0.4rem;
  white-space: normal;
}

@media (prefers-reduced-motion: reduce) {
  *, ::before, ::after {
    animation: none !important;
    transition: none !important;
  }
}

/* Widths are in em, so that a large font gets the layout of a narrower window. */
@media (width < 43.75em) {
  .panel { gap: 0.8rem; }
  .panel > header { flex-wrap: nowrap; gap: 0.6rem; min-height: 4.4rem; }
  .panel hgroup p { font-size: 0.9rem; }

  .panel > header > button, .panel > header > button.primary {
    flex: 0 0 6.5rem;
    height: auto;
    padding: 0.4rem 0.6rem;
    line-height: 1.2;
    white-space: normal;
  }
}

@media (width < 20em) {
  .panel > header { flex-direction: column; align-items: stretch; }
  .panel > header > button, .panel > header > button.primary { flex: none; }
}

#news {
  z-index: 1;
  display: grid;
  grid-area: 1 / 1;
  place-self: end center;
  gap: 2px;
  padding: 2px;
}

/* Practice has no picture, so they go below its loom. */
#news:first-child {
  grid-row: 2;
}

#news:empty {
  display: none;
}

#news p {
  margin: 0;
  padding: 0.1rem 0.5rem;
  border: 1px solid var(--thread);
  border-radius: 6px;
  background: var(--paper);
  font-size: 0.875rem;
  line-height: 1.25;
  text-align: center;
}

#news .loss {
  border-color: var(--wrong);
  color: var(--wrong);
}

.hint-or-notice {
  display: inline-grid;
}

.hint-or-notice > *, .hint-or-notice::after {
  grid-area: 1 / 1;
}

/* This keeps room for the notice, so that nothing moves as it comes or goes. */
.hint-or-notice::after {
  content: attr(data-room);
}

.hint-or-notice::after, .replaced {
  visibility: hidden;
}

#news, #picked-up {
  scroll-margin-block: 2px;
}

#picked-up {
  color: var(--primary-text);
}

/* Its height is fixed, so that the pages don't move under a dragged ad as the note changes. */
.toolbar {
  position: sticky;
  z-index: 10;
  top: 0;
  display: flex;
  align-items: center;
  gap: 0.25rem;
  height: 3.125rem;
  margin: 0 -0.5rem 0.125rem;
  padding: 0 0.5rem;
  background: var(--paper);
}

#note { flex: 1; margin-right: 0.5rem; font: italic 0.98rem/1.15 var(--serif); color: var(--pen); text-wrap: balance; }
#note.refused { font-weight: bold; color: var(--refused); }

/* A picked ad has five buttons, which have to leave room for the note, and fit across a phone. So the longer labels take two lines. */
.picked :global(button.small) {
  max-width: 4.9em;
  height: 2.125rem;
  padding: 0 min(1.3vw, 0.45rem);
  font-size: min(3.7vw, 0.8125rem);
  line-height: 1.1;
  white-space: normal;
}

@media screen and (width < 46rem) {
  .toolbar { flex-wrap: wrap; justify-content: end; align-content: center; height: 6rem; }
  #note { flex: 0 0 100%; height: 3.45em; margin: 0; overflow: auto; font-size: 0.875rem; }
}

@media print {
  .toolbar { display: contents; }
  #note, .toolbar > :global(button) { display: none; }
}

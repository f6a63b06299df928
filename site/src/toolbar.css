/* Its height is fixed, so that the pages don't move under a dragged ad as the note changes. */
.toolbar { display: flex; align-items: center; gap: 0.25rem; height: 3.25rem; }

#note { flex: 1; margin-right: 0.5rem; font: italic 0.98rem/1.15 var(--serif); color: var(--pen); }
#note.refused { font-weight: bold; color: var(--refused); }

.masthead {
  display: flex;
  flex-wrap: wrap;
  align-items: center;
  justify-content: space-between;
  gap: 0.5rem;
}

h1 { font: bold 1.55rem/1.15 var(--serif); letter-spacing: -0.02em; }
hgroup p { margin-top: 0.15rem; }
hgroup p, dt { font: var(--label); letter-spacing: 0.06em; text-transform: uppercase; color: var(--pencil); }

.totals { display: flex; gap: 1px; margin: 0; border: 2px solid var(--ink); background: var(--ink); }
.totals div { padding: 0.25rem 0.5rem 0.1rem; background: var(--sheet); white-space: nowrap; }
.totals .for-news { background: var(--highlight); }
dd { margin: 0; font: bold 1.2rem/1.5rem var(--typewriter); color: var(--pen); }
dd small { margin-left: -0.3rem; font-size: 0.75rem; font-weight: normal; line-height: 1; color: inherit; }
.in-color dd { color: var(--stamp); }

/* Each box has room for its longest entry, so that a drop never shifts the pages. */
.totals div:first-child { min-width: 5.7rem; }
.color-pages { min-width: 9.9rem; }
.color-pages dd { word-spacing: -0.5rem; }
.color-charge { min-width: 7.7rem; }

@media screen and (width < 33rem) {
  .totals { display: grid; grid-template-columns: 1fr 1fr; width: 100%; }
}

/* On a screen, the slip itself is in sight. */
.unplaced { display: none; }

@media print {
  /* The sheet has no room for a second row. */
  .masthead { flex-wrap: nowrap; }
  hgroup { flex: none; }
  .unplaced { display: block; margin-left: auto; font: bold 0.85rem/1.1 var(--narrow); text-align: right; color: var(--refused); }
}

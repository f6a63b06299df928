.run-sheet { width: 65rem; max-width: calc(100vw - 1.5rem); }
.entries { background: var(--sheet); }
.entries :global(td) { font-family: var(--typewriter); }
.entries :global(td.wrap) { overflow-wrap: anywhere; }

@media screen {
  .entries { max-height: calc(100dvh - 15rem); }
}

@media print {
  .entries :global(tbody > tr:hover) { --row-background: inherit; }
  .entries :global(td:not(.wrap)) { white-space: nowrap; }
  .entries :global(td.wrap) { min-width: 0; }
  footer { display: none; }
}

/* This leaves room for the names on paper that's upright. Here a rem would follow her setting. */
@media print and (width < 880px) {
  .entries :global(:is(th, td)) { padding-inline: 0.35rem; font-size: 0.75rem; line-height: 1.15rem; }
}

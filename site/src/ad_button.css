.ad {
  display: block;
  width: 100%;
  height: 100%;
  min-width: 0;
  min-height: 0;
  padding: 0;
  border: 0;
  border-radius: 0;
  white-space: normal;
  cursor: grab;
  -webkit-touch-callout: none;
}

@media screen {
  .ad:hover { background: #fff7; }

  .ad:focus-visible, .ad[aria-pressed="true"] {
    position: relative;
    z-index: 2;
    outline: 2px solid var(--pen);
    outline-offset: var(--ring-offset, 1px);
  }

  .ad[aria-pressed="true"] { outline: 3px dashed var(--pen); background: #fffa; }
}

.lifted { opacity: 0.3; }

.sheet-side {
  display: grid;
  grid-template-columns: minmax(0, 1fr);
  background: var(--sheet);
  border: 1px solid var(--ink);
  transition: border-color 0.2s, box-shadow 0.2s;
}

.in-color {
  border-color: var(--stamp);
  box-shadow: 0 0 0 1px var(--stamp);
}

.fold {
  display: grid;
  grid-template: 1.1rem 1.5rem / 1fr auto;
  align-items: center;
  padding: 0.25rem var(--margin);
  border-block: 1px dashed var(--pencil);
  background: #f0ede4;
  white-space: nowrap;
  transition: background-color 0.2s;
}

.in-color .fold { background: #fde9ef; }

h2 {
  grid-area: 1 / 1 / 2 / 3;
  font: var(--label);
  letter-spacing: 0.06em;
  text-transform: uppercase;
  color: var(--pencil);
}

h2 b { margin-left: 0.25rem; color: var(--ink); }
.charge { font: bold 0.875rem var(--typewriter); }
.in-color .charge { color: var(--stamp); }

.quote {
  padding: 0.2rem 0.4rem;
  border-radius: 2px;
  background: #25683a;
  font: var(--label);
  letter-spacing: 0.06em;
  text-transform: uppercase;
  color: white;
}

.quote.costs { background: var(--ink); }

.gather {
  height: 1.4rem;
  min-height: 0;
  padding: 0 0.3rem;
  border: 1px solid var(--stamp);
  background: var(--sheet);
  font: var(--label);
  color: var(--stamp);
}

.gather:hover { background: var(--stamp); color: white; }

/* These are the press's cyan, magenta, yellow and black plates. */
.plates { grid-area: 1 / 2; display: flex; gap: 2px; justify-self: end; }
.plates i { width: 0.625rem; height: 0.625rem; border-radius: 50%; border: 1px solid #0003; }
.plates i:last-child { background: var(--ink); }
.in-color .plates i:nth-child(1) { background: #00a6de; }
.in-color .plates i:nth-child(2) { background: #e5097f; }
.in-color .plates i:nth-child(3) { background: #ffd900; }

@media screen and (width < 78rem), screen and (height < 49rem) {
  .charge { font-size: 0.75rem; }
}

@media print {
  .gather { display: none; }
}

.slip {
  grid-area: slip;
  position: sticky;
  z-index: 10;
  top: 0.75rem;
  display: flex;
  flex-direction: column;
  max-height: calc(100dvh - 1.5rem);
  padding-top: 0.9rem;
  /* The slip was torn from its pad along the top. */
  background:
    radial-gradient(circle at 50% 0, var(--blotter) 3.5px, #0000 4px) 0 0 / 12px 8px repeat-x,
    var(--canary);
  -webkit-user-select: none;
  user-select: none;
}

.aimed-at { outline: 3px dashed var(--pen); outline-offset: -6px; }

header {
  display: flex;
  align-items: baseline;
  justify-content: space-between;
  margin: 0 0.9rem;
  padding-bottom: 0.4rem;
  border-bottom: 3px double var(--ink);
}

h2 { font: bold 1.1rem var(--serif); }
.waiting { font: bold 0.8rem var(--typewriter); color: var(--pen); }
ul { margin: 0 0 0.75rem; padding: 0; overflow: auto; list-style: none; scrollbar-width: thin; }
li { margin: 0; --ring-offset: -3px; }

.line {
  display: flex;
  align-items: center;
  gap: 0.7rem;
  width: 100%;
  padding: 0.55rem 0.9rem;
  border-bottom: 1px solid #d8c879;
}

.entry {
  flex: 1;
  display: grid;
  grid-template-columns: 1fr auto;
  align-items: center;
  font: 0.78rem/1.35 var(--typewriter);
  text-align: left;
  color: var(--pencil);
}

.entry b { grid-column: span 2; font-size: 0.875rem; color: var(--ink); overflow-wrap: anywhere; }
.ink { padding: 0.1rem 0.3rem; font: var(--label); letter-spacing: 0.08em; text-transform: uppercase; }
.ink.in-color { border-radius: 2px; background: var(--stamp); color: white; }
.sold { grid-column: span 2; font: bold 0.8rem/1.35 var(--narrow); color: var(--pen); }

.place-all, .book { flex: none; margin: 0 0.9rem 0.9rem; border: 1px solid var(--ink); background: #fff8; }
.place-all { margin-block: auto 0.4rem; }
.place-all:enabled:hover, .book:hover { background: white; }

.nothing { padding: 2.5rem 1.5rem; font: italic 1rem/1.3 var(--serif); text-align: center; }

.nothing b {
  display: block;
  width: fit-content;
  margin: 0 auto 1.25rem;
  padding: 0.3rem 0.6rem;
  border: 4px double;
  border-radius: 5px;
  font: bold 1.3rem var(--typewriter);
  text-transform: uppercase;
  color: #25683a;
  rotate: -6deg;
}

@media screen and (width < 62rem) {
  .slip {
    top: auto;
    bottom: 0;
    display: grid;
    grid-template: 2.5rem 4rem / minmax(0, 1fr) auto 4.75rem;
    padding: 0;
    border-top: 1px solid var(--ink);
    background: var(--canary);
  }

  header { align-self: center; justify-content: start; gap: 0.6rem; margin-right: 0; padding: 0; border: 0; white-space: nowrap; }
  h2 { font-size: 1rem; }
  ul, .nothing { grid-area: 2 / 1 / 3 / 3; display: flex; margin: 0; border-top: 1px solid #d8c879; }
  li { flex: none; border-right: 1px solid #d8c879; }
  .line { padding-block: 0; border: 0; }
  .entry { column-gap: 0.5rem; }
  .place-all { grid-area: 2 / 3; height: auto; margin: 0.25rem 0.5rem 0.5rem 0.25rem; padding: 0 0.25rem; white-space: normal; }
  .book { grid-area: 1 / 2 / 2 / 4; height: 1.9rem; min-height: 0; margin: auto 0.5rem; padding: 0 0.5rem; }
  .nothing { align-items: center; gap: 0.75rem; padding: 0 0 0 0.9rem; font-size: 0.875rem; text-align: left; }
  .nothing b { flex: none; margin: 0; font-size: 0.9rem; }
}

@media print {
  .slip { display: none; }
}

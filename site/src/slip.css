.slip {
  grid-area: slip;
  position: sticky;
  z-index: 10;
  top: 0.75rem;
  display: flex;
  flex-direction: column;
  max-height: calc(100dvh - 1.5rem);
  padding-top: 0.9rem;
  /* The slip was torn from its pad along the top. */
  background:
    radial-gradient(circle at 50% 0, var(--blotter) 3.5px, #0000 4px) 0 0 / 12px 8px repeat-x,
    var(--canary);
  -webkit-user-select: none;
  user-select: none;
}

.aimed-at { outline: 3px dashed var(--pen); outline-offset: -6px; }

header {
  display: flex;
  align-items: baseline;
  justify-content: space-between;
  margin: 0 0.9rem;
  padding-bottom: 0.4rem;
  border-bottom: 3px double var(--ink);
}

h2 { font: bold 1.2rem var(--serif); }
.waiting { font: bold 0.8rem var(--typewriter); color: var(--pen); }
ul { margin: 0 0 0.75rem; padding: 0; overflow: auto; list-style: none; scrollbar-width: thin; }
li { margin: 0; --ring-offset: -3px; }

.line {
  display: flex;
  align-items: center;
  gap: 0.7rem;
  width: 100%;
  padding: 0.55rem 0.9rem;
  border-bottom: 1px solid #d8c879;
}

.entry {
  flex: 1;
  display: grid;
  grid-template-columns: 1fr auto;
  align-items: center;
  font: 0.78rem/1.35 var(--typewriter);
  text-align: left;
  color: var(--pencil);
}

.entry b { grid-column: span 2; font-size: 0.875rem; color: var(--ink); overflow-wrap: anywhere; }
.ink { padding: 0.1rem 0.3rem; font: var(--label); letter-spacing: 0.08em; text-transform: uppercase; }
.ink.in-color { border-radius: 2px; background: var(--stamp); color: white; }

.book { flex: none; margin: auto 0.9rem 0.9rem; border: 1px solid var(--ink); background: #fff8; }
.book:hover { background: white; }

.nothing { padding: 2.5rem 1.5rem; font: italic 1rem/1.3 var(--serif); text-align: center; }

.nothing b {
  display: block;
  width: fit-content;
  margin: 0 auto 1.25rem;
  padding: 0.3rem 0.6rem;
  border: 4px double;
  border-radius: 5px;
  font: bold 1.3rem var(--typewriter);
  text-transform: uppercase;
  color: #25683a;
  rotate: -6deg;
}

.booking-form { width: 38rem; max-width: calc(100vw - 1.5rem); }
form { display: grid; grid-template-columns: 1fr auto; gap: 1rem 1.5rem; }
h2, footer, .long, .warning { grid-column: 1 / -1; }
.fields { display: grid; grid-template-columns: 1fr 1fr; gap: 0.75rem; }
label { font: var(--label); letter-spacing: 0.06em; text-transform: uppercase; color: var(--pencil); }
input, select { background-color: var(--sheet); font: 1rem var(--typewriter); color: var(--pen); }
figure { margin: 0; justify-self: center; }
figcaption { margin-top: 0.4rem; font: italic 0.9rem var(--serif); text-align: center; }
.warning { font: italic bold 0.98rem/1.15 var(--serif); color: var(--refused); overflow-wrap: anywhere; }

/* Here 1em is an inch of the page. */
.blank-page {
  display: flex;
  align-items: end;
  width: 10em;
  height: 12em;
  outline: 1px solid var(--rule);
  background: var(--ruling), var(--sheet);
  font-size: 1.2rem;
}

@media (max-width: 36rem) {
  form { grid-template-columns: 1fr; }
}

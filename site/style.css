@import "stet/look";

@palette { color: #1f3f8f; gray: warm; buttons: ink }

:root {
  --blotter: #2f4a43;
  --paper: #f6f1e3;
  --sheet: #fffdf8;
  --canary: #fbf0b4;
  --highlight: #fdf7d7;
  --ink: #26231f;
  --pencil: #635d52;
  --pen: #1f3f8f;
  --rule: #8fbfd6;
  --faint-rule: #dcebf1;
  --stamp: #c2185b;
  --refused: #c62818;

  --serif: Georgia, "Liberation Serif", "Times New Roman", serif;
  --narrow: "Arial Narrow", "Liberation Sans Narrow", "Avenir Next Condensed", sans-serif-condensed, sans-serif;
  --typewriter: "Courier Prime", "Liberation Mono", Menlo, Consolas, monospace;
  --label: bold 0.7rem/1.1 var(--narrow);
  --margin: clamp(0.4rem, 2.2vw - 1rem, 0.75rem);
  --radius: 3px;
  --font-heading: var(--serif);
  --ruling:
    linear-gradient(to left, var(--rule) 1px, transparent 0) 1px 0 / 20% 100%,
    linear-gradient(to top, var(--faint-rule) 1px, transparent 0) 0 0 / 100% calc(100% / 12);
}

html, body { background: var(--blotter); color: var(--ink); }
h1, h2, h3, p { margin: 0; }

/* The width follows the window's height, so that all eight pages are in view at once. */
.desk {
  display: grid;
  grid-template: "slip form" / clamp(13.5rem, 21vw, 16.5rem) minmax(0, 1fr);
  gap: 0.9rem;
  max-width: max(72rem, 166dvh - 5rem);
  margin: 0 auto;
  padding: 0.75rem;
  background: none;
  color: var(--ink);
}

.form {
  grid-area: form;
  padding: 0.75rem 1rem 1rem;
  background: var(--paper);
  box-shadow: 0 2px 14px #0006;
}

.sides {
  display: grid;
  grid-template-columns: repeat(4, minmax(0, 1fr));
  gap: 0.75rem;
  -webkit-user-select: none;
  user-select: none;
}

button.small:not(.ghost), footer button:not(.primary) { border: 1px solid #0005; background: var(--sheet); }
button.small:not(.ghost):hover, footer button:not(.primary):hover { background: var(--highlight); }
dialog { background: var(--paper); }
dialog h2 { padding-bottom: 0.4rem; border-bottom: 3px double; font: bold 1.4rem var(--serif); }

[role="tooltip"] { overflow-wrap: anywhere; }

/* Toasts go at the foot of the slip, and a press reaches any ad that's under one. */
.toasts { --toasts-inset: auto auto 6rem 1.25rem; width: 15rem; }
.toasts, .toast { pointer-events: none; }
.toast { border-left: 4px solid var(--refused); font-family: var(--serif); font-size: 0.95rem; }
.toast button { pointer-events: auto; }

/* In a narrow window, the slip is a tray along the bottom. */
@media screen and (width < 62rem) {
  :root { scroll-padding-block: 6rem 8rem; }
  .desk { display: flex; flex-direction: column-reverse; gap: 0; min-height: 100dvh; padding: 0; }
  .form { flex: 1; padding: 0.75rem 0.5rem; }
  .sides { gap: 0.5rem; }
  .toasts { --toasts-inset: auto auto 6.75rem 0.25rem; width: 21rem; }
}

@media screen and (width < 46rem) {
  .sides { grid-template-columns: repeat(auto-fit, minmax(max(10.5rem, 40%), 1fr)); row-gap: 1rem; }
}

@page { size: landscape; margin: 0.4in; }

@media print {
  /* A sheet is the same size whatever type she reads on the screen. */
  :root { font-size: 16px; }
  :focus-visible { outline: none; }
  html, body, dialog { background: white; print-color-adjust: exact; }
  .desk { display: block; width: 9.2in; padding: 1px; }
  .form { padding: 0; background: none; box-shadow: none; }
  .sides { margin-top: 0.5rem; }

  /* The look only covers the dummy with an open dialog, which leaves it in the printout. */
  .masthead:has(+ .toolbar dialog), .toolbar:has(dialog) + .sides { display: none; }
  .desk:has(.toolbar dialog) { width: auto; }
}

@media (prefers-reduced-motion: reduce) {
  * { animation-duration: 0s !important; transition-duration: 0s !important; }
}

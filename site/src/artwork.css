.artwork { display: block; width: 100%; height: 100%; container-type: size; }

/* Here 1em is an inch of the page, so the type scales with the dummy. */
.frame {
  display: flex;
  flex-direction: column;
  align-items: center;
  justify-content: center;
  height: 100%;
  overflow: hidden;
  border: 1px solid var(--ink);
  background: #e6e3db;
  font: calc(100cqh / var(--inches)) / 1.1 "Times New Roman", "Liberation Serif", serif;
  text-align: center;
  white-space: pre;
  color: var(--ink);

  /* These hold the letters to the widths in typesetting.stet, and shrink a wider stand-in font. */
  font-kerning: none;
  font-size-adjust: ch-width 0.5;
  text-rendering: geometricPrecision;
}

.in-color .frame {
  background: repeating-conic-gradient(at 50% 35%, #ffffff17 0 10deg, #0000 0 20deg) var(--color);
  color: white;
}

.picture { flex: none; width: 1em; height: 1em; stroke-width: 1.6; }
.size { font-weight: bold; color: var(--pen); }
.marks { display: flex; flex: none; align-items: center; }
.marks:empty { display: none; }
.pin { flex: none; width: 0.5em; height: 0.5em; fill: currentColor; color: var(--pen); }
.words { display: grid; max-width: 100%; }
.in-color .picture { color: #ffe680; }
.in-color :is(.size, .pin) { color: white; }

/* A rare letter may still be wider than was allowed for. */
b { min-width: 0; overflow-x: clip; font-weight: bold; text-overflow: ellipsis; }

.set-large .frame { outline: 1px solid; outline-offset: -0.22em; }
.set-strip .frame { flex-direction: row; gap: 0.3em; }
.set-strip .marks { flex-direction: column; }
.shallow .frame { flex-direction: row; }
:is(.set-tiny, .set-narrow) .frame, .size { font-family: var(--narrow); font-size-adjust: ch-width 0.456; }

.thumbnail { width: 1.7rem; background: var(--sheet); outline: 1px solid #0005; }

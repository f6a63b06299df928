.artwork { display: block; width: 100%; height: 100%; container-type: size; }

/* Here 1em is an inch of the page, so the type scales with the dummy. */
.frame {
  display: flex;
  flex-direction: column;
  align-items: center;
  justify-content: safe center;
  gap: 0.08em;
  height: 100%;
  padding: 0.15em 0.2em;
  overflow: hidden;
  border: 1px solid var(--ink);
  background: #e6e3db;
  font: calc(100cqh / var(--inches)) / 1 var(--serif);
  text-align: center;
  color: var(--ink);
}

.in-color .frame {
  background: repeating-conic-gradient(at 50% 35%, #ffffff17 0 10deg, #0000 0 20deg) var(--color);
  color: white;
}

.picture { flex: none; width: 0.95em; height: 0.95em; stroke-width: 1.6; }
.in-color .picture { color: #ffe680; }
.words { display: grid; gap: 0.08em; overflow-wrap: anywhere; }
b { font-size: 0.55em; font-weight: bold; }
i { font-size: 0.47em; }

.set-large .frame { gap: 0.15em; padding: 0.3em; outline: 1px solid; outline-offset: -0.22em; }
.set-large .picture { width: min(34cqh, 45cqw); height: auto; }
.set-large b { font-size: min(16cqh, 15cqw); }
.set-large i { font-size: max(0.47em, min(10cqh, 8cqw)); }

.set-strip .frame { flex-direction: row; gap: 0.3em; }
.set-strip .picture { width: min(58cqh, 16cqw); height: auto; }
.set-strip b { font-size: min(34cqh, 8cqw); }
.set-strip i { font-size: max(0.47em, 5.4cqw); }

:is(.set-tiny, .set-narrow) .frame { padding-inline: 0; font-family: var(--narrow); }
.set-tiny .frame { padding-block: 0; }
.set-tiny :is(.picture, i), .set-small .picture { display: none; }

.thumbnail { width: 1.7rem; background: var(--sheet); outline: 1px solid #0005; }

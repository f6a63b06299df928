.page { position: relative; padding: 0 var(--margin) 0.4rem; }

/* The veil lies over the ads, and under the outline and the stamps. */
.dimmed::after { content: ""; position: absolute; z-index: 2; inset: 0; background: #cfcabdb3; pointer-events: none; }

h3 {
  display: flex;
  align-items: baseline;
  gap: 0.4rem;
  font: var(--label);
  letter-spacing: 0.08em;
  text-transform: uppercase;
  color: var(--pencil);
}

h3 b { font: bold 1.2rem/1.7rem var(--serif); color: var(--ink); }

/* The grid is five columns of two inches, by twelve inches. */
.grid {
  position: relative;
  aspect-ratio: 10 / 12;
  outline: 1px solid var(--rule);
  background: var(--ruling);
}

.area { position: absolute; }

.landing { z-index: 3; outline: 2px solid var(--pen); background: #1f3f8f40; opacity: 0.8; pointer-events: none; }

.landing.refused {
  outline-color: var(--refused);
  background: repeating-linear-gradient(45deg, #c6281877 0 4px, #fff6 0 9px);
}

/* This clears the toolbar. In a narrow window, the root's scroll padding already does. */
@media (width >= 62rem) {
  .landing { scroll-margin-top: 3.5rem; }
}

/* An editor pencils an arrow down each column that's open for news, and notes its depth. */
.run {
  display: grid;
  place-items: center;
  background: repeating-linear-gradient(#0004 0 1px, #0000 0 4px) center / 1px calc(100% - 10px) no-repeat;
  font: italic 0.75rem/1 var(--serif);
  color: var(--pencil);
}

.run span { z-index: 1; padding: 1px 2px; background: var(--sheet); }

.run::after {
  content: "";
  position: absolute;
  bottom: 5px;
  width: 5px;
  height: 5px;
  border: solid #0004;
  border-width: 0 1px 1px 0;
  rotate: 45deg;
}

dl { display: flex; container-type: inline-size; gap: 0; margin: 0.4rem -1px 0; border: 1px solid var(--ink); }
dl div { display: flex; align-items: center; justify-content: space-between; gap: 0.1rem; padding: 0 0.2rem; }
dl div + div { border-left: 1px solid var(--ink); }
.for-news { flex: 1; background: var(--highlight); }
dt, label { font: var(--label); line-height: 0.95; text-transform: uppercase; text-wrap: balance; color: var(--pencil); }
dd { min-width: 2ch; margin: 0; font: 0.9rem/1.4rem var(--typewriter); text-align: right; color: var(--pen); }
.news-inches { font-size: 1.05rem; font-weight: bold; }

/* On a small page, each figure goes under its label. */
@container (width < 11.25rem) {
  dl div { flex: auto; flex-direction: column; gap: 0; padding-top: 0.15rem; }
  .for-news { flex: auto; }
  dd { line-height: 1.25rem; }
}

@media print {
  .keep.none { display: none; }
}

.stamp, .penciled {
  position: absolute;
  z-index: 4;
  top: 0.1rem;
  right: 0.3rem;
  display: flex;
  align-items: center;
  gap: 0.15rem;
  height: 1.7rem;
  padding: 0 0.3rem;
  border: 3px double;
  border-radius: 4px;
  background: #fffdf8d9;
  font: bold 0.95rem/1 var(--typewriter);
  letter-spacing: 0.06em;
  text-transform: uppercase;
  color: var(--stamp);
  rotate: -5deg;
  pointer-events: none;
  animation: stamp 0.18s ease-in;
}

.stamp:has(small) { rotate: 2deg; }
.stamp small { font: bold 0.56rem/0.95 var(--narrow); letter-spacing: 0; color: inherit; }

.penciled { border: 2px dashed; animation: none; }
.struck { text-decoration: line-through; color: var(--pencil); }

@keyframes stamp {
  from { scale: 2.2; translate: -60%; opacity: 0.2; }
}

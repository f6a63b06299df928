.help { width: 36rem; max-width: calc(100vw - 1.5rem); }
p { margin-block: 0.75rem; font: 1rem/1.35 var(--serif); color: var(--ink); }
h2:focus { outline: none; }

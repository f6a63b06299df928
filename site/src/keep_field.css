input {
  display: block;
  width: calc(2ch + 3px);
  height: 1.25rem;
  min-height: 0;
  padding: 0 1px;
  border: 0;
  border-bottom: 1px dotted var(--pencil);
  border-radius: 0;
  background: none;
  box-shadow: none;
  font: inherit;
  text-align: right;
  color: var(--pencil);
  -webkit-user-select: text;
  user-select: text;
}

input:focus { outline: 2px solid var(--pen); outline-offset: 0; }
input.is-set, .printed { font-weight: bold; color: var(--pen); }
.printed { display: none; }

/* A phone zooms in on a field with smaller type. */
@media (pointer: coarse) {
  input { font-size: 1rem; }
}

/* The field may hold a figure that she hasn't entered. */
@media print {
  input { display: none; }
  .printed { display: inline; }
}

/* The body has captured the pointer, and whatever is under it may have a cursor of its own. */
:global(body:has(.desk.dragging)), :global(.desk.dragging *) { cursor: grabbing; }

.cutout {
  position: fixed;
  z-index: 20;
  box-shadow: 0 8px 18px #0006;
  opacity: 0.92;
  rotate: -2deg;
  pointer-events: none;
}

.refused { opacity: 0.55; }
.flying { opacity: 0.2; rotate: 0deg; transition: all 250ms ease-in-out; }

@media print {
  .cutout { display: none; }
}

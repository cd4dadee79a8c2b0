.pulse-lanes { --lane-height: 46px }

.band.after-end {
  bottom: 20px;
  border-left: 1px solid var(--muted-foreground);
  background: repeating-linear-gradient(135deg, rgb(128 128 128 / 0.16) 0 1px, transparent 1px 7px);
}

.pulse-lanes:focus { outline: none }
.add-pulse { margin-left: auto }
.editable[aria-pressed="true"] { z-index: 1; outline: 2px solid var(--foreground); outline-offset: 1px }

.drawable { cursor: crosshair; touch-action: pan-y }
.editable { cursor: grab }

/* These show where grab_pulse takes a pulse by its end. */
.editable::before, .editable::after {
  content: "";
  position: absolute;
  inset-block: 0;
  width: min(8px, 33%);
  cursor: ew-resize;
}

.editable::before { left: 0 }
.editable::after { right: 0 }
.editable:hover::before, .editable:hover::after { background: rgb(0 0 0 / 0.18) }

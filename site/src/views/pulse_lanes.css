.pulse-lanes { --lane-height: 46px }

.band.after-end {
  bottom: 20px;
  border-left: 1px solid var(--muted-foreground);
  background: repeating-linear-gradient(135deg, rgb(128 128 128 / 0.16) 0 1px, transparent 1px 7px);
}

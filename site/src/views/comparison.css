.comparison {
  --lane-height: 34px;

  display: grid;
  grid-template-columns: minmax(0, 1fr);
  gap: 8px;
  padding-block: 14px;
  border-block: 1px solid var(--border);
  scroll-margin-top: 16px;
}

h3 { margin: 0; font-size: 1rem }
.explanation { padding-bottom: 6px; color: var(--muted-foreground) }
.caption { z-index: 1; display: flex; align-items: center; gap: 4px }

.strip.differences { align-self: center; height: 10px; margin-block: 10px; border-radius: 0 }

.difference {
  position: absolute;
  inset-block: 0;
  left: calc(100% * var(--start) / var(--span));
  width: calc(100% * (var(--end) - var(--start)) / var(--span));
  background: var(--foreground);
}

/* What comes after the next scan may never be played, so it's veiled. */
.lost { background: color-mix(in srgb, var(--card) 60%, transparent) }

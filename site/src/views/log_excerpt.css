.excerpt {
  --lane-height: 34px;

  display: grid;
  grid-template-columns: minmax(0, 1fr);
  gap: 8px;
  padding-block: 14px;
  border-block: 1px solid var(--border);
  outline: none;
  scroll-margin-top: 16px;
}

h3 { margin: 0; font-size: 1rem; overflow-wrap: anywhere }
.explanation { padding-bottom: 6px; color: var(--muted-foreground); overflow-wrap: anywhere }

.band.scan-mark { bottom: 20px; border-left: 1px solid var(--foreground) }
.band.scan-mark.is-dropped { border-left: 2px dotted var(--alarm) }

/* This keeps below the lanes, where it can't tint a light. */
.band.this-scan { top: auto; border-top: 4px solid var(--foreground); font-weight: 700 }
.this-scan :global(span) { padding-inline: 0; line-height: 17px }

/* The handset floats at the top of a narrow screen, and shouldn't cover the lanes. */
@media (width < 960px) {
  .excerpt { scroll-margin-top: 130px }
}

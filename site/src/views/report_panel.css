.pair-name {
  height: auto;
  padding: 0;
  color: var(--foreground);
  text-align: start;
  text-decoration-color: var(--input);
  white-space: normal;
}

.pairs :global(tr:has([aria-current="true"])) { --row-background: var(--lane) }

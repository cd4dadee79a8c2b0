.pair-name { height: auto; padding: 0; text-align: start; white-space: normal }
.pairs :global(tr:has([aria-current="true"])) { --row-background: var(--lane) }

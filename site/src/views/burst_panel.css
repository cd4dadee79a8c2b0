.is-whole { --fate: var(--muted-foreground) }
.is-cut_off { --fate: var(--caution) }
.is-dropped { --fate: var(--alarm) }

.scan-mark { border-left: 1px solid var(--foreground); color: var(--fate); font-weight: 700 }
.scan-mark.is-dropped { border-left-style: dotted }

.scans { display: grid; grid-template-columns: repeat(auto-fill, minmax(210px, 1fr)); gap: 8px }
.scans :global(li) { padding: 3px 4px; gap: 0 }
.scans :global(li:has(.is-playing)) { outline: 2px solid var(--safety-yellow) }

.scan { display: grid; grid-template-columns: auto minmax(0, 1fr) auto; align-items: center; gap: 8px; width: 100% }
.scan strong { display: block; font-size: 13px; line-height: 1.2; overflow-wrap: anywhere }
.scan-number { color: var(--fate); font-weight: 700 }
.fate { display: block; color: var(--fate); font-size: 12px }

.signal-tabs { flex-wrap: wrap; row-gap: 0 }
.pulse-fields { min-height: 38px; border-radius: var(--radius) }
.pulse-fields:focus-visible { outline: 2px solid var(--foreground); outline-offset: 4px }
.lookalike { display: flex; color: var(--alarm) }

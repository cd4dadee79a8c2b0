.signal-tabs { flex-wrap: wrap; row-gap: 0 }
.pulse-fields { min-height: 38px }
.lookalike { display: flex; color: var(--alarm) }

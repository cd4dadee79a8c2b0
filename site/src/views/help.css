.help { width: min(38rem, 100vw - 24px); max-width: none }
.verdicts { display: grid; grid-template-columns: auto 1fr; gap: 8px 12px }
.verdicts dd { margin: 0 }
h2 { outline: none }

#log { outline: none }
header p, .alert { overflow-wrap: anywhere }
h3 { margin: 0; font-size: 1rem }

/* As cards, the counts would fill several screens. So each name goes above its five figures. */
@media (width < 640px) {
  .counts :global(:is(table, thead, tbody)) { display: block }

  .counts :global(tr) {
    display: grid;
    grid-template-columns: repeat(5, minmax(0, 1fr));
    height: auto;
    padding-block: 6px;
    border-bottom: 1px solid var(--border);
  }

  .counts :global(:is(th, td)) { height: auto; padding: 0; border: 0; box-shadow: none; text-align: center }
  .counts :global(th) { font-size: min(12px, 3.2vw) }
  .counts :global(th:first-child) { position: absolute; clip-path: inset(50%) }
  .counts :global(td:first-child) { grid-column: 1 / -1; font-weight: 600; text-align: start }
}

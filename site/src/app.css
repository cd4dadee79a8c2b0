.app {
  display: grid;
  grid-template: "bench masthead" auto "bench main" 1fr / auto minmax(0, 1fr);
  min-height: 100dvh;
  background: var(--floor);
}

.masthead, main { width: 100%; max-width: 1280px; margin-inline: auto }

.masthead {
  grid-area: masthead;
  display: flex;
  flex-wrap: wrap;
  align-items: center;
  justify-content: space-between;
  gap: 8px 16px;
  padding: 16px 24px;
}

h1 { margin: 0; font-size: 1.45rem; font-weight: 800; letter-spacing: -0.02em }

main {
  grid-area: main;
  display: grid;
  grid-template-columns: minmax(0, 1fr);
  align-content: start;
  gap: 16px;
  padding: 0 24px 48px;
}

@media (width < 960px) {
  .app { display: block }
  .masthead, main { padding: 12px }
}

.export { width: min(60rem, 100vw - 24px); max-width: none }
.signal-tabs { flex-wrap: wrap; row-gap: 0 }

.tracks { display: grid; grid-template-columns: repeat(auto-fit, minmax(240px, 1fr)); gap: 20px 32px }

.track-table { display: grid; grid-template: auto 1fr auto / minmax(0, 1fr); gap: 6px; margin: 0 }
.track-table h3 { display: flex; align-items: center; gap: 6px; margin: 0; font-size: 1rem }
.steps { max-height: 16rem }
.sum { margin: 0; padding: 8px 10px; border-radius: 8px; background: var(--lane); text-align: end }

/* The dialog keeps its height, so that its tabs stay put from one signal to the next. */
@media (width >= 960px) {
  .steps { height: 16rem }
}

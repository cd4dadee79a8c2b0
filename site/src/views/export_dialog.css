.export { width: min(60rem, 100vw - 24px); max-width: none }
.export select { width: auto }

.alert { display: grid; gap: 8px; overflow-wrap: anywhere }
.alert p { margin: 0; font-weight: 600 }
.alert ul { display: grid; gap: 8px; margin: 0; padding: 0; color: var(--foreground); list-style: none }
.setbacks ul { max-height: 40dvh; overflow-y: auto }

.signal-tabs { flex-wrap: wrap; row-gap: 0 }

.tracks { display: grid; grid-template-columns: repeat(auto-fit, minmax(240px, 1fr)); gap: 20px 32px }
.tracks .empty { margin: 0; overflow-wrap: anywhere }

.track-table { display: grid; grid-template: auto 1fr auto / minmax(0, 1fr); gap: 6px; margin: 0 }
.track-table h3 { display: flex; align-items: center; gap: 6px; margin: 0; font-size: 1rem }
.track-rows { max-height: 16rem }
.sum { margin: 0; padding: 8px 10px; border-radius: 8px; background: var(--lane); text-align: end }

/* The dialog keeps its height, so that its tabs stay put from one signal to the next. */
@media (width >= 960px) {
  .tracks { min-height: 21.5rem }
  .track-rows { height: 16rem }
}

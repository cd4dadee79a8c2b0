.toolbar { display: flex; flex-wrap: wrap; align-items: center; justify-content: space-between; gap: 4px }

@media (width < 640px) {
  .toolbar { width: 100%; gap: 0 }
}

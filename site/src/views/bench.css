.bench {
  grid-area: bench;
  position: sticky;
  top: 0;
  display: grid;
  grid-template-rows: minmax(200px, 440px) auto;
  align-content: start;
  gap: 16px;
  width: 300px;
  height: 100dvh;
  padding: 20px;
  overflow: hidden auto;
  background: radial-gradient(circle at 50% 220px, #2d333e, var(--ink) 260px);
  color: var(--foreground);
}

.stand { position: relative }
.holder { position: absolute; inset: 0 }
.settings { display: grid; gap: 18px }

.transport { display: flex; flex-wrap: wrap; align-items: center; justify-content: space-between; gap: 10px }

.play-burst {
  width: 100%;
  min-height: 42px;
  border: 0;
  background: var(--safety-yellow);
  color: var(--ink);
  font-weight: 700;
}

.play-burst:hover:enabled { filter: brightness(1.08) }

.gear { display: grid; gap: 10px; padding-block: 16px; border-block: 1px solid var(--border) }
label { display: flex; flex-wrap: wrap; align-items: center; gap: 8px; font-weight: 500 }
.aside { margin-left: auto; color: var(--muted-foreground); font-size: 12px; font-weight: 400 }
.pace strong { color: var(--safety-yellow) }
.pace input { width: 100% }

@media (width < 960px) {
  .bench {
    position: static;
    grid-template: minmax(250px, auto) / repeat(auto-fit, minmax(260px, 1fr));
    width: auto;
    height: auto;
    background: var(--ink);
  }

  .holder.floats {
    position: fixed;
    z-index: 10;
    inset: 8px 8px auto auto;
    width: 140px;
    height: 200px;
    padding: 8px;
    border-radius: 12px;
    background: var(--ink);
    pointer-events: none;
  }
}

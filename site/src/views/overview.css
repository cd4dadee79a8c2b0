.overview { --mood: var(--safe); display: grid; gap: 8px }
.is-doubtful { --mood: var(--caution) }
.is-alarming { --mood: var(--alarm) }

.verdict-line {
  display: flex;
  align-items: center;
  gap: 10px;
  min-height: 48px;
  padding: 8px 12px 8px 16px;
  border: 1px solid color-mix(in srgb, var(--mood) 35%, var(--card));
  border-radius: 10px;
  background: color-mix(in srgb, var(--mood) 9%, var(--card));
  color: var(--mood);
}

.verdict-line p { flex: 1; margin: 0; color: var(--foreground); font-size: 15px; font-weight: 600 }
#log-verdict { flex: 1 }
#log-verdict .device-note { font-size: 13px; font-weight: 400 }
.verdict-line button { flex: none; background: var(--mood); color: var(--card) }

.tiles { display: flex; flex-wrap: wrap; gap: 8px }

.tile {
  flex: 1 1 108px;
  display: grid;
  justify-content: start;
  gap: 1px;
  padding: 8px 12px;
  border: 1px solid var(--border);
  border-radius: 10px;
  background: var(--card);
  font-size: 13px;
  text-align: start;
  white-space: nowrap;
}

.tile strong { color: var(--mood) }
.tile:hover { border-color: var(--muted-foreground) }
.tile[aria-pressed="true"] { border-color: var(--foreground); box-shadow: 0 0 0 1px var(--foreground) }

.droppable { display: flex; flex-wrap: wrap; align-items: baseline; gap: 4px 12px; font-size: 13px }

.droppable ul {
  flex: 1 1 20rem;
  display: flex;
  flex-wrap: wrap;
  gap: 4px;
  max-height: 10em;
  margin: 0;
  padding: 0;
  overflow-y: auto;
  list-style: none;
}

.droppable li {
  padding: 2px 8px;
  border: 1px solid var(--border);
  border-radius: 6px;
  background: var(--card);
  overflow-wrap: anywhere;
}

@import "stet/look";

@palette { color: #f7c325; gray: cool }

:root {
  --font-size: 14px;
  --radius: 8px;

  --safety-yellow: #f7c325;
  --ink: #14171c;
  --alarm: #c62828;
  --caution: #9a5b00;
  --safe: #17753f;
  --floor: #f4f5f7;
  --lane: #f2f4f7;
  --faded: #f2f4f7;
}

@media (prefers-color-scheme: dark) {
  :root {
    --alarm: #ff8a80;
    --caution: #ffc266;
    --safe: #6fdc9b;
    --floor: #0f1115;
    --lane: #20242c;
    --faded: #7b818c;
  }
}

/* Each cue has one color, on a timeline and on the handset alike. */
.cue-green { --cue: #46d17f }
.cue-amber { --cue: #ffb52e }
.cue-red { --cue: #ff6b61 }
.cue-low { --cue: #6aa5ff }
.cue-middle { --cue: #62c0f7 }
.cue-high { --cue: #6fdcea }
.cue-soft { --cue: #d6bcfa }
.cue-strong { --cue: #b48cf7 }

.swatch { display: inline-block; width: 10px; height: 10px; border-radius: 3px; background: var(--cue) }

.panel {
  display: grid;
  grid-template-columns: minmax(0, 1fr);
  gap: 14px;
  padding: 18px 20px;
  border: 1px solid var(--border);
  border-radius: 14px;
  background: var(--card);
  scroll-margin-top: 16px;
}

.panel > header {
  display: flex;
  flex-wrap: wrap;
  align-items: center;
  gap: 8px 12px;
  margin: 0;
}

.panel > header > h2 { flex: none; margin: 0; font-size: 1.15rem }
.panel > header > p { flex: 1 1 14rem; color: var(--muted-foreground) }
.panel p { margin: 0 }

@media (width < 640px) {
  .panel { padding: 14px 12px }
}

/* A question may have a long file name in it. */
dialog h2 { overflow-wrap: anywhere }

/* A row of fields, each with its label beside it. */
.fields { display: flex; flex-wrap: wrap; align-items: center; gap: 8px 16px }
.fields label { display: flex; align-items: center; gap: 8px; white-space: nowrap }
.ms-field { width: 6.5rem; font-weight: 400 }

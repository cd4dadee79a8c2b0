.timeline {
  --gutter: 124px;
  --ms: calc((100% - var(--gutter)) / var(--span));

  position: relative;
  display: grid;
  gap: 4px;
  padding-bottom: 22px;
  user-select: none;
}

.ruler { height: 18px; font-size: 11px; color: var(--muted-foreground) }
.tick { position: absolute; left: calc(var(--gutter) + var(--start) * var(--ms)); translate: -50% }

.lane { display: grid; grid-template-columns: var(--gutter) minmax(0, 1fr) }
.lane-label { display: flex; align-items: center; gap: 6px; padding-right: 6px; font-weight: 500 }
.is-muted .lane-label { color: var(--muted-foreground) }
.is-muted .track-name { text-decoration: line-through }
.is-muted .strip { --fade: 45% }

.strip {
  position: relative;
  height: var(--lane-height, 28px);
  border-radius: 0 6px 6px 0;
  background: linear-gradient(to right, var(--border) 1px, transparent 1px) var(--lane);
  background-size: calc(100% * var(--step) / var(--span));
}

.pulse {
  position: absolute;
  inset-block: 10%;
  left: calc(100% * var(--start) / var(--span));
  width: max(2px, 100% * (var(--end) - var(--start)) / var(--span));
  display: grid;
  place-content: center;
  container-type: size;
  overflow: hidden;
  border-radius: 4px;
  background-color: color-mix(in srgb, var(--cue), var(--faded) var(--fade, 0%));
  box-shadow: inset 0 0 0 1px rgb(0 0 0 / 0.18);
  color: var(--ink);
  font-size: 12px;
  font-weight: 600;
}

@container (width < 44px) or (height < 15px) {
  .pulse span { color: transparent }
}

/* A beep's pitch and a buzz's strength show in its shape, and not just in its color. */
.pulse.cue-low { inset-block: 44% 6% }
.pulse.cue-middle { inset-block: 25% }
.pulse.cue-high { inset-block: 6% 44% }
.pulse.cue-soft { inset-block: 28% }

.pulse:is(.cue-soft, .cue-strong) {
  background-image: repeating-linear-gradient(90deg, rgb(255 255 255 / 0.22) 0 2px, transparent 2px 5px);
}

.band {
  position: absolute;
  inset-block: 20px 0;
  left: calc(var(--gutter) + var(--start) * var(--ms));
  width: calc((var(--end) - var(--start)) * var(--ms));
  display: flex;
  align-items: end;
  font-size: 12px;
  white-space: nowrap;
  pointer-events: none;
}

.band span { padding-inline: 6px }
.playhead { z-index: 2; bottom: 20px; border-left: 2px solid var(--foreground) }

/* The moment at which a signal can be cut off. */
.next-scan { bottom: 19px; border-left: 2px dashed var(--alarm); color: var(--alarm) }
.next-scan span { translate: -50% 100%; font-weight: 600 }

@media (width < 640px) {
  .timeline { --gutter: 54px }
  .tick.is-minor { display: none }
  .lane .track-name { position: absolute; clip-path: inset(50%) }
}

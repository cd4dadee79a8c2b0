.handset { display: block; width: 100%; height: 100%; overflow: visible; user-select: none }

.beam { fill: rgb(255 60 60 / 0.4) }
.lamp { fill: var(--cue); filter: drop-shadow(0 0 6px var(--cue)) drop-shadow(0 0 18px var(--cue)) }

.waves, .tremors {
  fill: none;
  stroke: var(--cue);
  stroke-width: 4;
  stroke-linecap: round;
  stroke-linejoin: round;
}

.waves.cue-low { stroke-width: 7 }
.waves.cue-high, .tremors.cue-soft { stroke-width: 2 }

.screen {
  display: grid;
  place-content: center;
  gap: 4px;
  height: 100%;
  color: #8fb3ad;
  font-size: 11px;
  line-height: 1.1;
  text-align: center;
  overflow-wrap: anywhere;
}

.screen strong { color: #e3fff8; font-size: 15px }

text { font-size: 10px; font-weight: 700; text-anchor: middle }
.trigger { fill: var(--safety-yellow) }
.trigger.is-pressed { fill: #c99a0c }
.trigger-label { fill: var(--ink) }
.key-label { fill: #c5cbd6 }

@media (prefers-reduced-motion: no-preference) {
  .shake-soft { --reach: 1px }
  .shake-strong { --reach: 3px }
  .shake-soft, .shake-strong { animation: shake 28ms linear infinite alternate }
}

@keyframes shake {
  from { translate: calc(-1 * var(--reach)) }
  to { translate: var(--reach) }
}

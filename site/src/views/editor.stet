// The panel in which signals are chosen and edited.
import icons { Icon }
import widgets/tabs
import ../rules/signal { Signal }
import ../state/document
import ../state/report
import ../state/selection
import ./pulse_fields { PulseFields }
import ./pulse_lanes { PulseLanes }
import ./signal_fields { SignalFields }

const blank_signal = Signal(0, "New signal", :normal, 300)

pub view Editor() {
  <section id="editor" class="card panel" aria-label="Signals">
    <header>
      <h2>"Signals"</h2><p>"What the scanner does in answer to each kind of scan."</p>
      <button class="small" on.click={selection.add_signal(blank_signal)}>
        <Icon name={icons.plus}/>
        "Add a signal"
      </button>
    </header>
    <tabs.Tabs
      id="signals"
      class="signal-tabs"
      aria-label="Signal to edit"
      items={document.current.signals.map(signal => signal.id)}
      selected={selection.chosen.id}
      on.select={selection.choose_signal(value)}
    >
      view label(id) {
        {document.current.find(id)?.name else ""}
        if report.has_lookalike(id) {
          <span class="lookalike" role="img" aria-label="Could be confused">
            <Icon name={icons.triangle_alert}/>
          </span>
        }
      }
    </tabs.Tabs>
    <tabs.Panel id="signals" class="stack">
      <SignalFields key={selection.chosen.id}/>
      <PulseLanes/>
      <div
        id="pulse-fields"
        class="fields pulse-fields"
        role="group"
        aria-label="Chosen pulse"
        tabindex="-1"
      >
        if selection.chosen_pulse is some(chosen) {
          <PulseFields key={selection.pulse_index} chosen={chosen}/>
        } else {
          <p class="muted">
            "Drag along a track to draw a pulse. Drag a pulse to move it, or its ends to stretch it."
          </p>
        }
      </div>
    </tabs.Panel>
  </section>
}

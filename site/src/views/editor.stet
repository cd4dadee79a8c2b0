// The panel in which signals are chosen and edited.
import widgets/tabs
import ../state/document
import ../state/selection
import ./pulse_lanes { PulseLanes }

pub view Editor() {
  <section id="editor" class="panel" aria-label="Signals">
    <header>
      <h2>"Signals"</h2><p>"What the scanner does in answer to each kind of scan."</p>
    </header>
    <tabs.Tabs
      id="signals"
      class="signal-tabs"
      aria-label="Signal to edit"
      items={document.current.signals.map(signal => signal.id)}
      selected={selection.signal.id}
      on.select={selection.choose_signal(value)}
    >
      view label(id) { {document.current.find(id)?.name else ""} }
    </tabs.Tabs>
    <tabs.Panel id="signals" class="stack">
      <PulseLanes/>
    </tabs.Panel>
  </section>
}

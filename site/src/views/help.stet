// What the report's words mean, and the keys.
import widgets/dialog
import widgets/shortcuts
import ../rules/report { Verdict, noticeable_ms }
import ../state/commands
import ./controls { VerdictBadge }

fn meaning(verdict: Verdict) -> Text {
  match verdict {
    :identical => "They never differ on an unmuted track."
    :cut_short => "They differ, but the next scan can come first."
    :close => "They differ before the next scan, but never for {noticeable_ms} ms without a break."
    :clear => "They differ for {noticeable_ms} ms or more without a break, before the next scan. "
      + "The track may change along the way."
  }
}

pub view Help(on.close) {
  <dialog.Dialog class="help" aria-label="Help" on.close={on.close()}>
    // Otherwise Close would take the focus, and scroll the dialog to its end.
    <h2 tabindex="-1" autofocus>"How pairs are judged"</h2>
    <p>
      "Any signal can be cut off by the next scan, since that may call for the same signal again. "
      "So every pair has to differ before then, whether or not it's in your burst."
    </p>
    <dl class="verdicts">
      for verdict in Verdict.all {
        <dt><VerdictBadge verdict={verdict}/></dt>
        <dd>{meaning(verdict)}</dd>
      }
    </dl>
    <p>
      "The blind test starts over if you change the pair, the muting, the pace or the playback speed, "
      "or turn Sound on or off."
    </p>
    <h3>"The headline"</h3>
    <p>
      "It covers every tile, and what's muted now. It's red for a confusable pair. Otherwise it's "
      "amber for a close call, or for a signal that could go unnoticed, since it gives nothing on an "
      "unmuted track before the next scan. It's green only if there are none of these."
    </p>
    <h3>"Dropped signals"</h3>
    <p>
      "A signal can be dropped if one of a higher priority is longer than the time between scans, "
      "silence included. Each is listed under the tiles, with the longest signal that can hold it "
      "off. Priorities exist to drop things, so this changes no tile, nor the headline."
    </p>
    <h3>"Your work"</h3>
    <p>
      "It's kept in this browser. Open and “Restore the sample” ask first, if any would be lost."
    </p>
    <h3>"Keys"</h3>
    <p>
      "On a pulse, ← and → move it, or stretch it with Shift. "
      "Enter goes to its fields, and Delete removes it."
    </p>
    <shortcuts.Sheet commands={commands.all}/>
    <footer><button on.click={on.close()}>"Close"</button></footer>
  </dialog.Dialog>
}

// What the report's words mean, and the keys.
import widgets/dialog
import widgets/shortcuts
import ../rules/scan_log { max_log_scans }
import ../rules/scan_result { ScanResult }
import ../rules/verdict { Verdict, noticeable_ms }
import ../state/commands
import ./controls { ResultBadge, VerdictBadge }

fn meaning(verdict: Verdict) -> Text {
  match verdict {
    :identical => "They never differ on an unmuted track."
    :cut_short => "They differ, but the next scan can come first."
    :close => "They differ before the next scan, but never for {noticeable_ms} ms without a break."
    :clear => "They differ for {noticeable_ms} ms or more without a break, before the next scan. "
      + "The track may change along the way."
  }
}

pub view Help(on.close) {
  <dialog.Dialog class="help" aria-label="Help" on.close={on.close()}>
    // Otherwise Close would take the focus, and scroll the dialog to its end.
    <h2 tabindex="-1" autofocus>"How pairs are judged"</h2>
    <p>
      "Any signal can be cut off by the next scan, since that may call for the same signal again. "
      "So every pair has to differ before then, whether or not it's in your burst."
    </p>
    <dl class="verdicts">
      for verdict in Verdict.all {
        <dt><VerdictBadge verdict={verdict}/></dt>
        <dd>{meaning(verdict)}</dd>
      }
    </dl>
    <p>
      "The blind test starts over if you change the pair, the muting, the pace or the playback speed, "
      "or turn Sound on or off."
    </p>
    <h3>"The headline"</h3>
    <p>
      "It covers every tile, and what's muted now. It's red for a confusable pair. Otherwise it's "
      "amber for a close call, or for a signal that could go unnoticed, since it gives nothing on an "
      "unmuted track before the next scan. It's green only if there are none of these."
    </p>
    <h3>"Dropped signals"</h3>
    <p>
      "A signal can be dropped if one of a higher priority is longer than the time between scans, "
      "silence included. Each is listed under the tiles, with the longest signal that can hold it "
      "off. Priorities exist to drop things, so this changes no tile, nor the headline."
    </p>
    <LogHelp/>
    <ExportHelp/>
    <h3>"Your work"</h3>
    <p>
      "It's kept in this browser. Open and “Restore the sample” ask first, if any would be lost. "
      "A log and its assignments aren't kept: they last until you close it, open another or reload."
    </p>
    <p>
      "What you type is kept once you press Enter or click elsewhere, and the pace once you let go "
      "of its slider. A touch that scrolls the page, or is interrupted, leaves the pace as it was."
    </p>
    <Limits/>
    <h3>"Keys"</h3>
    <p>
      "On a pulse, ← and → move it, or stretch it with Shift. "
      "Enter goes to its fields, and Delete removes it."
    </p>
    <shortcuts.Sheet commands={commands.all}/>
    <footer><button on.click={on.close()}>"Close"</button></footer>
  </dialog.Dialog>
}

fn result_meaning(result: ScanResult) -> Text {
  match result {
    :dropped => "It never played, being held off, or replaced in the same millisecond."
    :confusable => "It matches another signal throughout its window."
    :unnoticed => "It gives nothing on an unmuted track in its window."
    :close =>
      "Against some other signal, its window has no unbroken {noticeable_ms} ms of difference."
    :clear => "None of those."
  }
}

view LogHelp() {
  <h3>"The scan log"</h3>
  <p>
    "Open a CSV file of up to {max_log_scans.with_commas()} scans, with the headings time, signal "
    "and, if you like, device. A time is whole milliseconds since 1970, or UTC like "
    "2027-01-08T06:00:00.250Z. A name that doesn't read like any signal's plays nothing, unless you "
    "assign it to one."
  </p>
  <p>
    "If no scan names a device, they're all taken as one device's, and the page says so. A file is "
    "refused if a row has anything beyond the last heading, so put quotes round a cell with a comma."
  </p>
  <p>
    "Each device plays separately, by the burst's rules. A scan's window runs until the next signal "
    "starts on its device. Each scan gets the first result that fits, under the present muting. "
    "Choose a listed scan to see and play its second before and after. While you drag a pulse or "
    "hold a key, the results wait until you let go."
  </p>
  <dl class="verdicts">
    for result in ScanResult.all {
      <dt><ResultBadge result={result}/></dt>
      <dd>{result_meaning(result)}</dd>
    }
  </dl>
  <p>
    "The log's line in the overview covers every tile, and what's muted now. It's red if a scan is "
    "Confusable, or a High or Critical one is Dropped. Otherwise it's amber if any is Unnoticed, a "
    "Close call or unassigned."
  </p>
}

view ExportHelp() {
  <h3>"The export's time step"</h3>
  <p>
    "If your scanner takes its times only in steps, choose its Time step in Export. Each pulse's "
    "start and end go to the nearest step, and a tie goes to the later one. Silence before a track's "
    "first pulse or after its last may round away. The step is back at 1 ms after a reload."
  </p>
  <p>
    "A signal can't be exported if its length isn't a whole number of steps, or if a pulse, or the "
    "silence between two on a track, would shrink to nothing. Export names each such signal, and "
    "offers no download until you mend them or pick another step."
  </p>
  <p>
    "Only the export is rounded, and the rest of the page goes by the signals as you drew them. So "
    "Export warns of each pair that the step makes confusable or a close call, and each signal that "
    "it leaves unnoticed, on any tile at the pace that's set. You can still download them."
  </p>
}

view Limits() {
  <h3>"Limits"</h3>
  <ul>
    <li>"Export doesn't round a signal's length."</li>
    <li>"A signal that gives just 1 ms counts as noticed."</li>
    <li>
      "A log's numbers are always read as milliseconds, and two ditto marks (\") quote the rows "
      "between them."
    </li>
    <li>
      "A long name without spaces can widen the page on a phone, and high contrast hides the pulses."
    </li>
  </ul>
}

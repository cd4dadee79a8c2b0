// The scan log that's open, and how its scans fare. None of this is saved, or can be undone.
import browser
import ../rules/log_line { LogLine }
import ../rules/log_names { Assignment }
import ../rules/log_report
import ../rules/replay
import ../rules/scan_log { ScanLog }
import ../rules/scan_result
import ./held_keys

fn no_log() -> ScanLog { ScanLog { scans: [], names: [] } }

pub var contents = no_log()
pub var file_name = ""
pub var logs_opened = 0

// Why the last file that was tried wasn't opened.
pub var refusal: Text? = none

var assignments = Map<Text, Assignment>()
var chosen_row: Int? = none

pub live is_open = not @contents.scans.is_empty()

pub live device_note: Text? = if @is_open and @contents.names_no_device() {
  "No scan names a device, so all the scans were taken as one device's."
} else {
  none
}

// What the results were worked out from, which may be behind the editor.
pub live signals = held_keys.signals
pub live muted = held_keys.muted

pub live meanings = log_names.meanings(@contents.names, @signals, @assignments)
pub live replayed = replay.replay(@contents, @meanings, @signals)
live findings = scan_result.judge_log(@replayed, @muted)
pub live counts = log_report.counts(@findings, @signals)
pub live listed = log_report.listed(@findings, @signals)

// A scan stays chosen once an edit has made it Clear, so that the cure can be seen and heard.
pub live chosen = match @chosen_row {
  some(row) => @findings.first_where(it => it.turn.scan.row == row)
  none => none
}

live tile_outlooks = log_line.tile_outlooks(@replayed)

pub live line: LogLine? = if @is_open {
  log_line.line(log_line.outlook(@replayed, @muted), @tile_outlooks, @replayed.unassigned)
} else {
  none
}

pub action open(file: File) {
  queue if running

  name = Files.name(file)
  opened = await read_file(file) catch flaw {
    @refusal = "{name} wasn't opened. {flaw.reason()}"
    return
  }

  close()
  (@contents, @file_name) = (opened, name)
  @logs_opened += 1
}

fn read_file(file: File) -> ScanLog {
  scan_log.read_log(await Files.read_text(file) else fail scan_log.Flaw.not_text)
}

pub fn close() {
  (@contents, @file_name, @refusal, @chosen_row) = (no_log(), "", none, none)
  @assignments.clear()
}

pub fn choose_scan(row: Int) { @chosen_row = row }

pub fn assign(name: Str, assignment: Assignment?) {
  match assignment {
    some(wanted) => @assignments[name] = wanted
    none => _ = @assignments.swap_remove(name)
  }
}

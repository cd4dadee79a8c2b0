// A shift's scans, as they're read from a CSV file.
import csv
import time
import unicode
import ./naming { as_read }

pub const max_log_scans = 50_000

pub data LogScan {
  // As a spreadsheet numbers it.
  row: Size,
  device: Text,
  // In milliseconds since 1970.
  time: SafeInt,
  written_time: Text,
  // Its place among the log's names.
  name: Size,
}

// One spelling in the signal column. How it reads is kept, since every edit looks it up again.
pub data LogName { text: Text, reading: Text, scans: Size } where reading == as_read(text)

// Both lists are in the file's order.
pub data ScanLog { scans: List<LogScan>, names: List<LogName> }
  where scans.all(scan => scan.name < names.size)

// If so, the devices may be under some other heading, such as `device_id`.
pub fn ScanLog.names_no_device(self) -> Bool { @scans.all(scan => scan.device.is_empty()) }

// Why a file was refused.
pub type Flaw =
  | not_text
  | not_csv(row: Int, kind: csv.ErrorKind)
  | no_heading(Text)
  | extra_cells(row: Int)
  | bad_time(row: Int)
  | no_signal(row: Int)
  | no_scans
  | too_many_scans(row: Int)

pub fn Flaw.reason(self) -> Text {
  match self {
    :not_text => "It isn't UTF-8 text."
    :not_csv(row, kind) => "Row {row} isn't valid CSV: {kind.message()}."
    :no_heading(name) => "It has no “{name}” heading."
    :extra_cells(row) => "Row {row} has more cells than there are headings. "
      + "Put quotes round any cell that has a comma in it."
    :bad_time(row) => "Row {row} has a bad time. A time is whole milliseconds since 1970, "
      + "or UTC like 2027-01-08T06:00:00.250Z."
    :no_signal(row) => "Row {row} has an empty signal."
    :no_scans => "It has no scans."
    :too_many_scans(row) =>
      "Row {row} is one scan too many. A log can have up to {max_log_scans.with_commas()}."
  }
}

fn read_time(written: Str) -> SafeInt? {
  if written.parse_digits(10) is some(ms) { return SafeInt.of(ms) }

  // `time.parse` would also take other zones, and times too coarse to judge a signal by.
  utc = (written.strip_suffix("Z") else written).bytes
  if utc.size != "2027-01-08T06:00:00.250".size or utc[10] is not 'T' | ' ' { return none }
  (try time.Date.parse(utc[..10])).at(try time.TimeOfDay.parse(utc[11..])).ms()
}

fn are_blank(cells: [Text]) -> Bool { cells.all(cell => unicode.trim(cell).is_empty()) }

// Moves to the next row that isn't blank, or returns false if there's none.
fn advance(edit reader: csv.Reader) -> Bool {
  loop {
    has_row = reader.next() catch problem { fail Flaw.not_csv(reader.row_number, problem.kind) }
    if not has_row { return false }
    if not are_blank(reader.row) { return true }
  }
}

// A row may stop short of its last cells, if they're empty.
fn cell_at(row: [Text], column: Int?) -> Str {
  if column is some(at) and at < row.size { row[at] } else { "" }
}

pub fn read_log(text: Str) -> ScanLog fails Flaw {
  // A stray quote, as in `5" pipe`, may well be in a column that's ignored.
  repaired = csv.repair(text, ',', csv.Leniency { quotes: :allow_bare })
  var reader = csv.reader(repaired, ',')
  if not advance(edit reader) { fail Flaw.no_scans }
  headings = reader.row.map(heading => as_read(heading))
  time_column = headings.find("time") else fail Flaw.no_heading("time")
  signal_column = headings.find("signal") else fail Flaw.no_heading("signal")
  device_column = headings.find("device")

  var scans = List<LogScan>(), names = List<LogName>(), places = Map<Text, Size>()
  while advance(edit reader) {
    row = reader.row_number
    if scans.size == max_log_scans { fail Flaw.too_many_scans(row) }
    if reader.row.size > headings.size and not are_blank(reader.row[headings.size..]) {
      fail Flaw.extra_cells(row)
    }

    written_time = unicode.trim(cell_at(reader.row, time_column))
    ms = read_time(written_time) else fail Flaw.bad_time(row)
    spelling = cell_at(reader.row, signal_column)
    if unicode.trim(spelling).is_empty() { fail Flaw.no_signal(row) }

    name = places.get_or_insert(spelling, names.size)
    if name == names.size {
      names.push(LogName { text: spelling, reading: as_read(spelling), scans: 0 })
    }

    names[name].scans += 1
    device = unicode.trim(cell_at(reader.row, device_column))
    scans.push(LogScan { row, device, time: ms, written_time, name })
  }

  if scans.is_empty() { fail Flaw.no_scans }
  ScanLog { scans, names }
}

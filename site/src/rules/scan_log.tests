fn scans_of(text: Str) -> List<(Int, Text, Int, Text)> {
  log = read_log(text)
  log.scans.map(scan => (Int(scan.row), scan.device, Int(scan.time), log.names[scan.name].text))
}

test "headings come in any order or case, among other columns" {
  ending = each("\n", "\r\n")
  rows = [
    "Signal,Aisle,Device,Time",
    `good  SCAN,"4, north",B,2027-01-09 00:00:00.950`,
    "Good scan,4,B,2027-01-09T00:00:00.050Z",
    "Wrong item,7,A,2027-01-08T23:59:59.950Z",
  ]
  expect scans_of(each("", "\u{feff}") + rows.join(ending) + each("", ending)) == [
    (2, "B", 1_799_452_800_950, "good  SCAN"),
    (3, "B", 1_799_452_800_050, "Good scan"),
    (4, "A", 1_799_452_799_950, "Wrong item"),
  ]
}

test "rows are numbered as a spreadsheet does, whatever is blank or runs over two lines" {
  text = "\n,\n time ,SIGNAL,note\n5,A,\"two\nlines\"\n\n , ,\n 6 ,\"B \"\"2\"\"\"\n7,A,5\" pipe,\n"
  expect scans_of(text) == [(4, "", 5, "A"), (7, "", 6, `B "2"`), (8, "", 7, "A")]
  expect read_log(text + "x,A") fails Flaw.bad_time(9)
  expect read_log(text + "\n8,\"A\n9,B") fails Flaw.not_csv(10, :unclosed_quote)
}

test "each spelling is counted" {
  log = read_log("time,signal\n0,E17\n1,e17\n2,E17")
  expect log.names.map(name => (name.text, name.scans)) == [("E17", 2), ("e17", 1)]
}

test read_time {
  "0"                        => 0
  "1799388000250"            => 1_799_388_000_250
  "2027-01-08T06:00:00.250Z" => 1_799_388_000_250
  "2027-01-08T06:00:00.250"  => 1_799_388_000_250
  "2027-01-08 06:00:00.250Z" => 1_799_388_000_250
  "2028-02-29 00:00:00.000"  => 1_835_395_200_000
  "1969-12-31 23:59:59.999"  => -1
}

test "a bad time is refused, with its row" {
  written = each(
    "2027-02-30 06:00:00.000",
    "12.5",
    "-1",
    "2027-01-08 06:00:00",
    "",
    "+1",
    "1.79939E+12",
    "99999999999999999999",
    "2027-01-08 06:00:00.25Z",
    "2027-01-08 06:00:00.2501",
    "2027-01-08 24:00:00.000",
    "2027-01-08_06:00:00.000",
    "2027-01-08T06:00:00.250+01:00",
    "2027-01-0é06:00:00.250",
  )
  expect read_log("time,signal\n0,A\n{written},A\nx,A") fails Flaw.bad_time(3)
}

expect read_log("time,signal\n0,A\n1{each("", ",", ", ", ",\u{a0}")}\nx,A") fails Flaw.no_signal(3)
expect read_log(each("", "\n", "time,signal", "time,signal\n,\n")) fails Flaw.no_scans
expect read_log("time,device\n0,A") fails Flaw.no_heading("signal")
expect read_log("0,A") fails Flaw.no_heading("time")

test "50,000 scans are read, and one more is refused" {
  text = "time,signal\n" + "0,A\n".repeat(50_000)
  expect read_log(text + "\n,\n").scans.size == 50_000
  expect read_log(text + "0,A") fails Flaw.too_many_scans(50_002)
}

test "any scans that are written read back" (scans: List<(u32, Text)>) {
  var sheet = csv.Writer.for_programs(',')
  sheet.write_row(["signal", "time"])
  for (ms, name) in scans + [(0, "")] { sheet.write_row(["{name}.", "{ms}"]) }
  found = scans_of(sheet.take_text())
  expect found.size == scans.size + 1
  for index, (ms, name) in scans { expect found[index] == (index + 2, "", Int(ms), "{name}.") }
}

table Cell | written: Str | commas: Int {
  empty    | ""           | 0
  spaces   | " \u{a0}"    | 0
  word     | "north"      | 0
  quoted   | `"4, north"` | 0
  unquoted | "4, north"   | 1
}

type Columns = Int where 0 <= it <= 3

test "a log is read just if all that it says is under a heading" (
  others: Columns,
  rows: List<List<Cell>>,
) {
  var text = "time,signal{each(",note", ",").repeat(others)}\n0,A\n"
  for cells in rows {
    text.add("0,A{cells.map(cell => ",{cell.written}").join("")}\n")
  }

  first_bad = rows.find_where(cells => {
    last = cells.find_last_where(cell => cell is not :empty | :spaces) else return false
    cells[..=last].sum(cell => 1 + cell.commas) > others
  })

  outcome = "{read_log(text).scans.size} scans" catch flaw { flaw.reason() }
  expect outcome.starts_with(match first_bad {
    some(at) => "Row {at + 3} has more cells than there are headings."
    none => "{rows.size + 1} scans"
  })
}

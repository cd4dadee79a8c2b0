// CSV for a spreadsheet, in which no cell can run as a formula.
import csv

// Whether a reader of `text` finds these rows, once it takes off the marks that stop formulas.
pub spec fn reads_back(text: Str, rows: [List<Text>]) -> Bool {
  found = csv.rows(text, ',') catch _ { return false }
  found.size == rows.size
    and (every i, row in rows {
      found[i].size == row.size
        and (every j, cell in row { csv.unescape_formula(found[i][j]) == cell })
    })
}

proof fn written_rows_read_back(text: Text, rows: [List<Text>]) {
  require csv.is_written_table(text, rows, ',', true), csv.has_valid_row_sizes(rows)
  claim reads_back(text, rows)

  csv.written_table_reads_back(text, rows, ',', true)
  spec found = csv.rows(text, ',') catch _ { [] }
  prove found.size == rows.size and (every i, row in rows { found[i].size == row.size })
  prove every i, row in rows {
    every j, cell in row { csv.reads_back_as(found[i][j], cell, true) }
  }
}

pub fn to_sheet(rows: [List<Text>]) -> Text {
  proved require csv.has_valid_row_sizes(rows)
  claim reads_back(result, rows)

  var sheet = csv.Writer.for_people(',')
  for at, row in rows {
    // The text so far is the rows so far.
    invariant csv.is_written_table(sheet.pending_text(), rows[..at], ',', true)

    spec before = sheet.pending_text()
    sheet.write_row(row)
    proof csv.written_table_grows(sheet.pending_text(), before, rows, at, sheet)
  }

  text = sheet.take_text()
  proof written_rows_read_back(text, rows)
  text
}

// Writes a CSV file that's proved to read back as the rows that were added to it.
import csv

// The cells of each row, as a program that reads the file finds them.
pub spec fn rows_in(text: [u8]) -> List<List<List<u8>>> { csv.table_of(text, ',') }

pub spec fn reads_as(found: [List<u8>], cells: [Text]) -> Bool {
  found.size == cells.size and every at, cell in cells { found[at] == cell }
}

spec fn lines_of(rows: [List<Text>]) -> [u8] {
  rows.flat_map(row => csv.format_row(row, row.size, ',') + "\n")
}

proof fn lines_read_back(rows: [List<Text>]) {
  require every row in rows { row.size > 0 }
  claim rows_in(lines_of(rows)).size == rows.size
  claim every at, row in rows { reads_as(rows_in(lines_of(rows))[at], row) }

  if rows.size > 0 {
    lines_read_back(rows[1..])
    prove lines_of(rows) == csv.format_row(rows[0], rows[0].size, ',') + "\n" + lines_of(rows[1..])
    csv.row_round_trip(rows[0], ',', "\n", lines_of(rows[1..]), false)
    csv.table_splits_at_first_record(rows[0], lines_of(rows), ',')
  }
}

pub type CsvFile {
  text: Text = "",
  pub readonly rows: ProofOnly<List<List<Text>>> = proof_only([]),
}
  claim @text == lines_of(@rows)
  claim every row in @rows { row.size > 0 }

pub fn CsvFile.new(headings: [Text]) -> CsvFile {
  require headings.size > 0
  claim result.rows == [headings]

  var file = CsvFile {}
  file.add(headings)
  file
}

pub fn CsvFile.add(edit self, row: [Text]) {
  require row.size > 0
  claim @rows == old @rows + [row]

  csv.add_exact_row(edit @text, row, ',', :lf)
  @rows = proof_only(@rows + [row])
}

pub fn CsvFile.into_text(take self) -> Text {
  claim rows_in(result).size == (old @rows).size
  claim every at, row in old @rows { reads_as(rows_in(result)[at], row) }

  proof lines_read_back(@rows)
  @text
}

test "a cell can't start a row of its own" {
  var file = CsvFile(["id", "site"])
  file.add(["1", "Pond\n2,\"Nest\""])
  expect file.into_text() == "id,site\n1,\"Pond\n2,\"\"Nest\"\"\"\n"
}

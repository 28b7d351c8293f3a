// Reads a CSV file by its headings, and reports all of its bad rows at once.
import csv
import unicode

// What's wrong with one row.
pub data BadRow { message: Text }

pub data Problem { line_number: Int, message: Text }

// What's wrong with a file.
pub data BadSheet { problems: List<Problem> }

pub fn problem(line_number: Int, message: Str) -> BadSheet {
  BadSheet { problems: [Problem { line_number, message }] }
}

pub data Row { line_number: Int, columns: [Text], cells: [Text] }

// Returns the cell as it was written, or "" if the file doesn't have that optional column.
pub fn Row.exact(self, column: Str) -> Str {
  at = @columns.find_where(name => name == column) else return ""
  @cells[at]
}

pub fn Row.get(self, column: Str) -> Str { unicode.trim(@exact(column)) }

pub fn Row.filled(self, column: Str) -> Str {
  cell = @get(column)
  if cell.is_empty() { fail BadRow { message: "{column} is empty" } }
  cell
}

// The form of a heading that's compared.
pub fn column_name(heading: Str) -> Text { unicode.name_key(heading) }

// Returns the headings as they were written.
pub fn headings(text: Str) -> List<Text> {
  reader = csv.named_reader(text, ',') catch e { fail problem(e.line, "{e.kind.message()}") }
  reader.names
}

// Refuses a column that isn't `known` or a note, since it may be an optional one that's misspelled.
pub fn refuse_other_columns(text: Str, known: [Str]) {
  for heading in headings(text) {
    name = column_name(heading)
    if name != "note" and not known.has(name) {
      fail problem(1, "the column \"{heading}\" isn't one of {known.join(", ")} or note")
    }
  }
}

// Calls `handle` for each row that isn't blank.
pub fn each_row(text: Str, required: [Str], handle: fn(Row) fails BadRow) {
  var problems = List<Problem>()
  {
    var reader = csv.named_reader(text, ',')
    reader.rename_columns(column_name)
    missing = required.filter(column => not reader.names.any(name => name == column))
    if not missing.is_empty() {
      fail problem(1, "these columns are missing: {missing.join(", ")}")
    }

    while reader.next() {
      if reader.row.all(cell => cell.is_blank()) { continue }
      handle(Row { line_number: reader.line, columns: reader.names, cells: reader.row }) catch e {
        problems.push(Problem { line_number: reader.line, message: e.message })
      }
    }
  } catch csv.ParseError(e) {
    problems.push(Problem { line_number: e.line, message: "{e.kind.message()}" })
  }

  if not problems.is_empty() { fail BadSheet { problems } }
}

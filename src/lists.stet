// Which version of the species list a record uses. A list goes by how many revisions it has had.
import time
import ./places { Days }
import ./revisions
import ./sheet { BadRow, BadSheet, Problem }

// The lists that a record may be on, from the earliest.
pub type Lists = List<Size> where it.size > 0 and it.is_sorted()

type Rising = List<Int> where it.is_sorted()

// `files` are the revisions', oldest first. `days` has the day when the forum began using each, and
// leaves out those that it never did.
pub data Adoption { files: List<Text>, days: Rising = [] }

data Line { number: Int, day: Int }

pub fn parse(text: Str, files: [Text]) -> Adoption {
  sheet.refuse_other_columns(text, ["revision", "date"])
  var lines = Map<Size, Line>()
  sheet.each_row(text, ["revision", "date"], row => {
    at = revisions.find(files, row.filled("revision"))
    if lines.get(at) is some(line) {
      fail BadRow { message: "line {line.number} has the same revision" }
    }

    date = time.Date.parse(row.get("date"))
      else fail BadRow { message: "date must be a full, real day such as 2018-08-15" }
    lines[at] = Line { number: row.line, day: date.day_number() }
  })

  problems = lines.filter_map((at, line) => {
    if at == 0 { none } else { line.problem_after(lines.get(at - 1), files[at - 1]) }
  })

  if not problems.is_empty() { fail BadSheet { problems } }
  Adoption { files, days: List.filled_by(lines.size, at => lines[at].day) }
}

fn Line.problem_after(self, predecessor: Line?, its_file: Str) -> Problem? {
  before = predecessor
    else return Problem { line: @number, message: "{its_file} comes first, but has no line" }
  if before.day <= @day { return none }
  Problem { line: @number, message: "{its_file} comes first, but has a later day" }
}

// On this day the forum had adopted the first `used` revisions, and not the next.
spec fn Adoption.is_in_use(self, used: Int, day: Int) -> Bool {
  0 <= used <= @days.size
    and (used == 0 or @days[used - 1] <= day)
    and (used == @days.size or day < @days[used])
}

pub fn Adoption.lists_during(self, span: Days) -> Lists {
  // It has just the lists that were in use on any of the days.
  claim every used in result {
    any day in span.first..=span.last { @is_in_use(used, day) }
  }

  claim every day in span.first..=span.last {
    every used in 0..=@days.size {
      if @is_in_use(used, day) { result.has(used) }
    }
  }

  earliest = @days.partition_point(day => day <= span.first)
  var found: List<Size> = [earliest]
  for at in earliest..@days.size {
    if @days[at] > span.last { break }
    if @days.get(at + 1) != @days[at] { found.push(at + 1) }
  }

  found
}

// Reads a `recorded_under` cell. A misplaced one may be a hidden location, so no message shows it.
pub fn Adoption.list_called(self, cell: Str) -> Size {
  if cell == "none" { return 0 }
  if not @files.any(file => revisions.is_called(file, cell)) {
    fail BadRow { message: "recorded_under must be a revision's file, none or empty" }
  }

  revisions.find(@files, cell) + 1
}

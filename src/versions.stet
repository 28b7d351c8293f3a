// The versions of the species list, and which of them a record uses.
import time
import ./places { Days }
import ./sheet { BadRow, BadSheet, Problem }

// A version of the species list, or just a "list" in README.md. It's numbered by how many revisions
// it has had, so 0 is the one before the first.
pub type Version = Size

// The versions that a record may be on, from the earliest.
pub type Versions = List<Version> where it.size > 0 and it.is_sorted()

// A cell calls a revision by its file, with or without the folder and the extension.
fn is_called(file: Str, label: Str) -> Bool {
  file_name = file.split('/').last() else file
  label == file or label == file_name or label == file_name.cut_last('.').0
}

// Reads a cell that names one of the revisions' files, and returns the version that it leaves.
pub fn left_by(files: [Text], label: Str) -> Version {
  at = files.find_where(file => is_called(file, label))
    else fail BadRow { message: "no revision's file is called {label}" }
  if files.count(file => is_called(file, label)) > 1 {
    fail BadRow { message: "several revisions are called {label}. Give the folder too" }
  }

  at + 1
}

type Rising = List<Int> where it.is_sorted()

// `files` are the revisions', oldest first. `days` has the day when the forum began using each, and
// leaves out those that it never did.
pub data Adoption { files: List<Text>, days: Rising = [] }

data AdoptedDay { line_number: Int, day: Int }

pub fn parse(text: Str, files: [Text]) -> Adoption {
  sheet.refuse_other_columns(text, ["revision", "date"])
  var adopted = Map<Version, AdoptedDay>()
  sheet.each_row(text, ["revision", "date"], row => {
    version = left_by(files, row.filled("revision"))
    if adopted.get(version) is some(other) {
      fail BadRow { message: "line {other.line_number} has the same revision" }
    }

    date = time.Date.parse(row.get("date"))
      else fail BadRow { message: "date must be a full, real day such as 2018-08-15" }
    adopted[version] = AdoptedDay { line_number: row.line_number, day: date.day_number() }
  })

  problems = adopted.filter_map((version, own) => {
    previous = version - 1
    if previous == 0 {
      none
    } else {
      own.problem_after(adopted.get(previous), files[previous - 1])
    }
  })

  if not problems.is_empty() { fail BadSheet { problems } }
  Adoption { files, days: List.filled_by(adopted.size, at => adopted[at + 1].day) }
}

fn AdoptedDay.problem_after(self, predecessor: AdoptedDay?, its_file: Str) -> Problem? {
  before = predecessor else return Problem {
    line_number: @line_number,
    message: "{its_file} comes first, but has no line",
  }

  if before.day <= @day { return none }
  Problem { line_number: @line_number, message: "{its_file} comes first, but has a later day" }
}

// On this day the forum had adopted this version, and not the next.
spec fn Adoption.is_in_use(self, version: Int, day: Int) -> Bool {
  0 <= version <= @days.size
    and (version == 0 or @days[version - 1] <= day)
    and (version == @days.size or day < @days[version])
}

pub fn Adoption.versions_during(self, span: Days) -> Versions {
  // It has just the versions that were in use on any of the days.
  claim every version in result {
    any day in span.first..=span.last { @is_in_use(version, day) }
  }

  claim every day in span.first..=span.last {
    every version in 0..=@days.size {
      if @is_in_use(version, day) { result.has(version) }
    }
  }

  earliest = @days.partition_point(day => day <= span.first)
  var found: List<Version> = [earliest]
  for at in earliest..@days.size {
    if @days[at] > span.last { break }
    if @days.get(at + 1) != @days[at] { found.push(at + 1) }
  }

  found
}

// Reads a `recorded_under` cell. A misplaced one may be a hidden location, so no message shows it.
pub fn Adoption.version_called(self, cell: Str) -> Version {
  if cell == "none" { return 0 }
  if not @files.any(file => is_called(file, cell)) {
    fail BadRow { message: "recorded_under must be a revision's file, none or empty" }
  }

  left_by(@files, cell)
}

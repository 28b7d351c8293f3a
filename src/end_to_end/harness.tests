// Sets up a run of the real main, and reads what it saved.
import csv
import server/scenarios { CommandResult, read_file, run_command, write_file }
import ../model { Forum }

// All of a run's files but its sightings. A revision's file is named by its year, as in 2010.csv.
// The other files are given without their headings, and one that's none is left out of the run.
pub data Setup {
  revisions: List<(Int, Text)>,
  ranges: Text = "",
  range_headings: Text = "species,region,months",
  sensitive: Text? = none,
  adopted: Text? = none,
  extra_columns: List<Text> = ["site"],
}

// Writes the files, with these rows of sightings, and converts them into out/.
pub fn Setup.convert(self, sightings: Str, options: Str = "") -> CommandResult {
  var arguments = "--sightings sightings.csv --ranges ranges.csv --out out {options}"
  var headings = "id,member,species,subspecies,date,region,count,hidden"
  for column in @extra_columns { headings.add(",{column}") }
  write_file("sightings.csv", "{headings}\n{sightings}")
  write_file("ranges.csv", "{@range_headings}\n{@ranges}")
  if @sensitive is some(rows) {
    write_file("sensitive.csv", "species\n{rows}")
    arguments.add(" --sensitive sensitive.csv")
  }

  if @adopted is some(rows) {
    write_file("adopted.csv", "revision,date\n{rows}")
    arguments.add(" --adopted adopted.csv")
  }

  for (year, text) in @revisions {
    write_file("{year}.csv", text)
    arguments.add(" {year}.csv")
  }

  run_command(arguments)
}

// Writes a generated forum's files, and converts them into `out`.
pub fn convert_generated(forum: Forum, out: Str = "out", options: Str = "") -> CommandResult {
  for (name, text) in forum.files() { write_file(name, text) }
  run_command("{options} {forum.arguments(out)}")
}

pub fn saved(name: Str) -> Text { read_file("out/{name}") else panic("{name} wasn't saved") }

pub fn rows_of(name: Str) -> List<Text> { saved(name).lines()[1..].map(line => Text(line)) }

pub fn column_of(name: Str, heading: Str) -> List<Text> {
  rows = csv.rows(saved(name), ',')
  at = rows[0].find(heading) else panic("{name} has no column called {heading}")
  rows[1..].map(row => row[at])
}

pub fn failure(exit_code: Int, message: Str) -> CommandResult {
  CommandResult { exit_code, stderr: "resight: {message}\n" }
}

pub fn public_names_warning(subjects: Str) -> Text {
  "resight: warning: these names follow from a sensitive one, but sightings recorded under them "
    + "are public: {subjects}\n"
}

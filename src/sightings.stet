// The forum's records, as they come in.
import ./names { Candidates, Name, Spellings }
import ./places { Days, Place, Region }
import ./sheet { BadRow, Row }
import ./versions { Adoption, Versions }

// The cells that say nothing about where a bird was, exactly as they were written.
pub data Written {
  id: Text,
  member: Text,
  species: Text,
  subspecies: Text,
  date: Text,
  count: Text,
}

pub data Sighting {
  written: Written,
  // The region's cell, and those of every extra column. Any of them could give the place away.
  location: List<Text>,
  is_hidden: Bool,
  member: Text,
  species: Candidates,
  subspecies: Name?,
  place: Place,
  versions: Versions,
  birds: Int?,  // This is none if they weren't counted.
}

pub data SightingsSheet { location_headings: List<Text>, sightings: List<Sighting> }

// All of these are required, so that a misspelled heading can't pass for a column of empty cells.
const columns: [Str] = [
  "id", "member", "species", "subspecies", "date", "region", "count", "hidden",
]

const added_columns: [Str] = ["original_species", "either_or", "conversion"]

pub fn parse(text: Str, adoption: Adoption, edit spellings: Spellings) -> SightingsSheet {
  headings = sheet.headings(text)
  var location_columns = List<Int>()
  for at, heading in headings {
    name = sheet.column_name(heading)
    if added_columns.has(name) {
      fail sheet.problem(1, "the results have their own column called {name}. Rename this one")
    }

    if name == "region" or not columns.has(name) { location_columns.push(at) }
  }

  var sightings = List<Sighting>(), line_number_by_id = Map<Text, Int>()
  sheet.each_row(text, columns, row => {
    id = row.filled("id")
    if line_number_by_id.get(id) is some(other) {
      fail BadRow { message: "line {other} has the same id" }
    }

    line_number_by_id[id] = row.line_number
    sightings.push(parse_row(row, location_columns, adoption, edit spellings))
  })

  SightingsSheet { location_headings: location_columns.map(at => headings[at]), sightings }
}

fn parse_row(
  row: Row,
  location_columns: [Int],
  adoption: Adoption,
  edit spellings: Spellings,
) -> Sighting {
  // The order of these matters, since only a row's first mistake is reported.
  is_hidden = parse_hidden(row.get("hidden"))
  member = row.filled("member")
  species = parse_species(row.filled("species"), edit spellings)
  region = parse_region(row.get("region"))
  when = places.parse_date(row.get("date"))
  Sighting {
    written: Written {
      id: row.exact("id"),
      member: row.exact("member"),
      species: row.exact("species"),
      subspecies: row.exact("subspecies"),
      date: row.exact("date"),
      count: row.exact("count"),
    },
    location: location_columns.map(at => row.cells[at]),
    is_hidden,
    member,
    species,
    subspecies: names.optional_key(row.get("subspecies")),
    place: Place { region, months: when.months },
    versions: parse_versions(row.get("recorded_under"), when.days, adoption),
    birds: parse_count(row.get("count")),
  }
}

fn parse_region(cell: Str) -> Region? {
  if cell.is_empty() { none } else { places.parse_region(cell) }
}

fn parse_versions(recorded_under: Str, days: Days, adoption: Adoption) -> Versions {
  if recorded_under.is_empty() { return adoption.versions_during(days) }
  [adoption.version_called(recorded_under)]
}

fn parse_hidden(cell: Str) -> Bool {
  if cell.is_empty() { return false }
  cell.to_bool() else fail BadRow { message: "hidden must be yes, no or empty" }
}

fn parse_species(cell: Str, edit spellings: Spellings) -> Candidates {
  var species = List<Name>()
  for written in cell.split('|') {
    name = spellings.learn(written)
    if name.is_empty() {
      if not cell.has('|') { fail BadRow { message: "species is empty" } }
      fail BadRow { message: "species needs a name on each side of a |" }
    }

    species.push_unique(name)
  }

  species
}

fn parse_count(cell: Str) -> Int? {
  if cell.is_empty() or cell.equals_no_case_ascii("x") { return none }
  mistake = BadRow { message: "count must be a whole number, or X or empty if there was no count" }
  birds = cell.to_int() else fail mistake
  if birds < 0 { fail mistake }
  birds
}

// Writes the converted sightings. Hidden locations go in a file of their own.
import csv
import ./conversion { Converted }
import ./names { Spellings }

const headings: List<Text> = [
  "id", "member", "species", "either_or", "original_species", "subspecies", "date", "count",
  "conversion", "hidden",
]

fn yes_or_no(is_so: Bool) -> Text {
  if is_so { "yes" } else { "no" }
}

fn public_row(converted: Converted, spellings: Spellings) -> List<Text> {
  // The id, the member, the original name and the count are just as they were written.
  claim result[0] == converted.sighting.written.id
    and result[1] == converted.sighting.written.member
    and result[4] == converted.sighting.written.species
    and result[7] == converted.sighting.written.count

  // The new name is written whether or not the location is hidden.
  claim result[2] == spellings.join(converted.verdict.species, " | ")

  // A hidden sighting is marked, and has nothing in its location's cells. Any other keeps them.
  claim result.size == 10 + converted.sighting.location.size
  claim if converted.is_hidden {
    result[9] == "yes" and every cell in result[10..] { cell.is_empty() }
  } else {
    result[9] == "no" and result[10..] == converted.sighting.location
  }

  written = converted.sighting.written
  species = converted.verdict.species
  var row: List<Text> = [
    written.id,
    written.member,
    spellings.join(species, " | "),
    yes_or_no(species.size > 1),
    written.species,
    written.subspecies,
    written.date,
    written.count,
    converted.verdict.reason.label,
    yes_or_no(converted.is_hidden),
  ]

  location = converted.sighting.location
  if converted.is_hidden { row.grow_by(location.size, "") } else { row.extend(location) }
  row
}

pub fn add_row(edit out: Text, row: [Text]) { csv.add_exact_row(edit out, row, ',', :lf) }

pub fn sightings_file(all: [Converted], location_headings: [Text], spellings: Spellings) -> Text {
  var out = ""
  add_row(edit out, headings + location_headings)
  for converted in all { add_row(edit out, public_row(converted, spellings)) }
  out
}

pub fn hidden_locations_file(all: [Converted], location_headings: [Text]) -> Text {
  var out = ""
  add_row(edit out, [Text("id")] + location_headings)
  for converted in all {
    sighting = converted.sighting
    if converted.is_hidden { add_row(edit out, [sighting.written.id] + sighting.location) }
  }

  out
}

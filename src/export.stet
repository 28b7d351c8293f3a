// Writes the converted sightings. Hidden locations go in a file of their own.
import ./conversion { Converted }
import ./csv_file { CsvFile, reads_as, rows_in }
import ./names { Spellings }

const headings: List<Text> = [
  "id", "member", "species", "either_or", "original_species", "subspecies", "date", "count",
  "conversion", "hidden",
]

fn yes_or_no(is_so: Bool) -> Text {
  if is_so { "yes" } else { "no" }
}

fn public_row(converted: Converted, spellings: Spellings) -> List<Text> {
  // The original name, the count and the other copied cells are just as they were written.
  claim result[0] == converted.sighting.written.id
    and result[1] == converted.sighting.written.member
    and result[4] == converted.sighting.written.species
    and result[5] == converted.sighting.written.subspecies
    and result[6] == converted.sighting.written.date
    and result[7] == converted.sighting.written.count

  // The new name is written whether or not the location is hidden.
  claim result[2] == spellings.join(converted.verdict.species, " | ")
  claim result[3] == if converted.verdict.species.size > 1 { "yes" } else { "no" }
  claim result[8] == converted.verdict.reason.label

  // A hidden sighting is marked, and has nothing in its location's cells. Any other keeps them.
  claim result.size == 10 + converted.sighting.location.size
  claim if converted.is_hidden {
    result[9] == "yes" and every cell in result[10..] { cell.is_empty() }
  } else {
    result[9] == "no" and result[10..] == converted.sighting.location
  }

  written = converted.sighting.written
  species = converted.verdict.species
  var row: List<Text> = [
    written.id,
    written.member,
    spellings.join(species, " | "),
    yes_or_no(species.size > 1),
    written.species,
    written.subspecies,
    written.date,
    written.count,
    converted.verdict.reason.label,
    yes_or_no(converted.is_hidden),
  ]

  location = converted.sighting.location
  if converted.is_hidden { row.grow_by(location.size, "") } else { row.extend(location) }
  row
}

pub fn sightings_file(all: [Converted], location_headings: [Text], spellings: Spellings) -> Text {
  // Whatever is in their cells, the file reads back as the headings and a row for each sighting.
  spec rows = rows_in(result)
  claim rows.size == 1 + all.size and reads_as(rows[0], headings + location_headings)
  claim every at, converted in all { reads_as(rows[at + 1], public_row(converted, spellings)) }

  var file = CsvFile(headings + location_headings)
  for converted in all { file.add(public_row(converted, spellings)) }
  file.into_text()
}

pub fn hidden_locations_file(all: [Converted], location_headings: [Text]) -> Text {
  // It has the id and every blanked cell of each hidden sighting, and no other rows.
  spec rows = rows_in(result)
  spec hidden = all.filter(converted => converted.is_hidden)
  claim rows.size == 1 + hidden.size and reads_as(rows[0], [Text("id")] + location_headings)
  claim every at, converted in hidden {
    reads_as(rows[at + 1], [converted.sighting.written.id] + converted.sighting.location)
  }

  var file = CsvFile([Text("id")] + location_headings)
  for converted in all {
    sighting = converted.sighting
    if converted.is_hidden { file.add([sighting.written.id] + sighting.location) }
  }

  file.into_text()
}

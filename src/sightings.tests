pub const header = "id,member,species,subspecies,date,region,count,hidden,site"

const no_revisions = Adoption { files: [] }

pub fn read_rows(rows: Str) -> SightingsSheet {
  var spellings = Spellings.new()
  parse("{header}\n{rows}", no_revisions, edit spellings)
}

test "a sighting has its cells as written, and what they mean" {
  input = read_rows("7, Ann ,Greater Scaup | LESSER Scaup,,2020-03,US-ca,012,Yes,The pond")
  expect input.location_headings == ["region", "site"]
  [sighting] = input.sightings else panic("there's one row")
  expect sighting.written.species == "Greater Scaup | LESSER Scaup"
  expect sighting.written.count == "012" and sighting.birds == 12
  expect sighting.member == "Ann" and sighting.is_hidden
  expect sighting.species == ["greater scaup", "lesser scaup"]
  expect sighting.place == Place { region: "us-ca", months: 0b100 }
  expect sighting.location == ["US-ca", "The pond"]
}

test "only the id, the member and the species have to be filled in" {
  sighting = read_rows("1,Ann,Wren,,,,{each("", "x", "X")},,").sightings[0]
  expect sighting.birds is none and sighting.place.region is none and not sighting.is_hidden
}

test "a doubtful row is refused" {
  expect read_rows("1,Ann,Wren,,,,,,\n 1,Bo,Jay,,,,,,") fails sheet.problem(
    3,
    "line 2 has the same id",
  )
  expect read_rows("1,Ann,Wren,,,,,secret,") fails sheet.problem(
    2,
    "hidden must be yes, no or empty",
  )
  expect read_rows("1,,Wren,,,,,,") fails sheet.problem(2, "member is empty")
  expect read_rows("1,Ann,Wren|,,,,,,") fails sheet.problem(
    2,
    "species needs a name on each side of a |",
  )
  expect read_rows(
    "1,Ann,Wren,,,,{each("-1", "1.5", "c.20", "99999999999999999999")},,"
  ) fails sheet.problem(2, "count must be a whole number, or X or empty if there was no count")
}

test "a header that would lose or expose something is refused" {
  var spellings = Spellings.new()
  expect parse(
    header.replace("hidden", "private"),
    no_revisions,
    edit spellings,
  ) fails sheet.problem(1, "these columns are missing: hidden")
  expect parse("{header},Original_Species", no_revisions, edit spellings) fails sheet.problem(
    1,
    "the results have their own column called original_species. Rename this one",
  )
}

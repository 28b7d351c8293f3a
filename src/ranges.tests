const header = "species,region,months,revision"

const three_revisions: List<RevisionSummary> = [
  RevisionSummary { file: "a/2010.csv", retired: Set(), changed: Set.of(["gone"]) },
  RevisionSummary { file: "b/2010.csv", retired: Set(), changed: Set.of(["gone"]) },
  RevisionSummary {
    file: "b/2016.csv",
    retired: Set.of(["gone"]),
    changed: Set.of(["gone", "a", "b", "c"]),
  },
]

fn read(rows: Str) -> List<Ranges> {
  var spellings = Spellings.new()
  parse("{header}\n{rows}", three_revisions, edit spellings)
}

const wrens = """
  Pacific,US-CA,all,
  Pacific,CA-BC,Apr-Sep,
  Winter,CA-BC-PR,May,
  Winter,CA-BC-PR,Jun,
  Winter,US-NY,all,
  """

fn left(region: Region?, date: Str, candidates: [Name] = ["pacific", "winter"]) -> Text {
  place = Place { region, months: places.parse_date(date).months }
  read(wrens)[2].narrow(candidates, place).join(" ")
}

test "a range covers the regions inside it" {
  expect left("us-ca", "2020-01") == "pacific"
  expect left("us-ny-061", "2020-01") == "winter"
  expect left("us-cab", "2020-01") == "pacific winter"
}

test "the month decides where ranges overlap for part of the year" {
  expect left("ca-bc-pr", "2020-04-30") == "pacific"
  expect left("ca-bc-pr", each("2020-05-01", "2020-06-30")) == "pacific winter"
  expect left("ca-bc-pr", "2020-07-01") == "pacific"
}

test "a vague place or date fits every range that it might be in" {
  expect left(each("us", "ca"), "2020-05") == "pacific winter"
  expect left("ca", "2020-08") == "pacific"
  expect left("ca-bc-pr", "2020") == "pacific winter"
  expect left("us-ny", "") == "winter"
  expect left(none, "2020-08") == "pacific winter"
}

test "a species with no range is never ruled out, and never wins by default" {
  expect left("us-ca", "2020", ["pacific", "winter", "other"]) == "pacific other"
  expect left("us-ca", "2020", ["winter", "other"]) == "winter other"
}

// Returns, after each revision, those of the species that are in the region.
fn found_in(region: Str, rows: Str, species: [Name]) -> List<Text> {
  place = Place { region, months: places.all_year }
  read(rows).map(ranges => species.filter(name => ranges.fit(name, place) is :inside).join(" "))
}

test "a row describes the last revision unless it names another" {
  rows = "A,US,all,\nGone,US,all,a/2010.csv\nB,US,all,2016\nC,US,all,2016.csv"
  expect found_in("us", rows, ["a", "b", "c", "gone"]) == ["gone", "", "a b c"]
}

test "rows count on earlier and later lists until their species changes, and add together" {
  rows = "Z,US,all,a/2010.csv\nZ,CA,all,\nA,US,all,a/2010.csv\nA,CA,all,b/2010.csv"
  expect found_in(each("us", "ca"), rows, ["a", "z"]) == ["a z", "a z", "z"]
}

test "a row that can't be used is refused" {
  expect read("A,US,all,2011") fails sheet.problem(2, "no revision's file is called 2011")
  expect read("A,US,all,2010") fails sheet.problem(
    2,
    "several revisions are called 2010. Give the folder too",
  )
  expect read("Gone,US,all,") fails sheet.problem(
    2,
    "Gone is off the list by b/2016.csv. Under revision, name one that has it",
  )
  expect read("A,US,,") fails sheet.problem(2, "months is empty")
}

test "a name is spelled as its first row has it, whichever revision that describes" {
  var spellings = Spellings.new()
  _ = parse("{header}\nA-b,US,all,\na B,US,all,a/2010.csv", three_revisions, edit spellings)
  expect spellings.join(spellings.names(), ", ") == "A-b"
}

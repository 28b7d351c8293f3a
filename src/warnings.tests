import ./chain { chain_of, split }
import ./sightings { read_rows }

fn split_chain() -> Chain { chain_of([split], "b,west,all,") }

fn convert(rows: Str, sensitive: Sensitive = Sensitive()) -> List<Converted> {
  conversion.convert_all(read_rows(rows).sightings, split_chain(), sensitive)
}

test "names that may be misspelled are pointed out" {
  var spellings = Spellings.new(), in_ranges = Spellings.new()
  _ = spellings.prefer("C")
  _ = in_ranges.learn("Bee")
  a_and_zed = sensitive.parse("species\nA\nZed")
  all = convert(
    "1,Ann,a,xx,,west,,,\n2,Ann,a,x,,west,,,\n3,Ann,z,never split,,,,,\n4,Ann,c,,,,,,",
    a_and_zed,
  )
  expect find(all, split_chain(), a_and_zed, spellings, in_ranges) == [
    "no sighting has these sensitive names, so they hide nothing: Zed",
    "no range was supplied for these successors: C",
    "no revision names these subspecies, so they decided no split: xx",
    "these names follow from a sensitive one, but sightings recorded under them are public: C",
    "no revision or sighting has these names, so their ranges decide nothing: Bee",
  ]
}

test "an unnamed subspecies is listed once, with the hyphens that it first had" {
  all = convert("1,Ann,a,Pink-sided,,,,,\n2,Ann,a,pink sided,,,,,\n3,Ann,a,-,,,,,")
  expect subspecies_in_no_revision(all, split_chain()).values() == ["pink-sided"]
}

test "a sighting whose list is unknown gets the warnings that any of its lists would give it" {
  revisions = chain_of(["a,,a,\na,,b,\nc,,d,\ne,,c,"], "a,west,all,")
  var undated = read_rows("1,Ann,a,split,,west,,,\n2,Ann,c,renamed,,west,,,").sightings
  for edit sighting in undated { sighting.versions = [0, 1] }
  all = conversion.convert_all(undated, revisions, Sensitive())
  expect all.all(converted => converted.verdict.reason is :list_unknown)

  var spellings = Spellings.new()
  _ = spellings.prefer("B")
  expect successors_without_range(all, revisions, spellings).values() == ["B"]
  expect subspecies_in_no_revision(all, revisions).values() == ["split"]
}

fn following_a(revision_rows: [Str]) -> Text {
  names_following(chain_of(revision_rows), ["a"]).keys().sorted().join(" ")
}

test "names follow by any lines and over several steps, but only in the revisions' order" {
  expect following_a([split, "y,,z,", "c,,d,\ne,,d,"]) == "a b c d"
  expect following_a(["b,,c,\na,,b,"]) == "b"
  expect following_a(["b,,c,", "a,,b,"]) == "a b"
}

test "a starting name is followed when it comes back, but not a successor that's reused" {
  expect following_a(["a,,b,", "c,,a,", "a,,d,"]) == "a b d"
  expect following_a(["a,,b,", "b,,c,\nd,,b,", "b,,e,"]) == "a b c"
}

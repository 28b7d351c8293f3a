import ./chain { chain_of }
import ./sensitive { Sensitive }
import ./sightings { read_rows }

// Returns the list's lines. a is split into b and c, and d into e and f, all of them western.
fn printed(rows: Str, spelled: [Str] = ["B", "C", "E", "F"]) -> List<Text> {
  chain =
    chain_of(["a,,c,\na,,b,\nd,,e,\nd,,f,"], "b,west,all,\nc,west,all,\ne,west,all,\nf,west,all,")

  var spellings = Spellings.new()
  for name in spelled { _ = spellings.prefer(name) }
  all = conversion.convert_all(read_rows(rows).sightings, chain, Sensitive())
  list(all, spellings).lines()[2..].map(line => Text(line.trim()))
}

test "ties go by the character codes of the species as they're spelled" {
  expect printed("1,Ann,a,,,east,,,\n2,Ann,d,,,east,,,", spelled: ["b", "C", "E", "F"])
    == ["E or F in EAST: 1 sighting", "b or C in EAST: 1 sighting"]
}

// Returns the regions of the list, for one sighting in each of these.
fn printed_regions(written: [Str]) -> List<Text> {
  rows = List.filled_by(written.size, id => "{id},Ann,a,,,\"{written[id]}\",,,")
  printed(rows.join("\n"))
    .map(line => Text(line.trim_prefix("B or C in ").trim_suffix(": 1 sighting")))
}

test "regions are ordered by their capitals, and not by what follows them on the line" {
  expect printed_regions(["é", "a_", "z", "ab", "n-1", "n"]) == ["AB", "A_", "N", "N-1", "Z", "É"]
}

test "regions share a line just if they match" {
  expect printed_regions(["ca – Que\u{301}bec", "CA-QUÉBEC"]) == ["CA-QUÉBEC: 2 sightings"]
  expect printed_regions(["ı", "i"]) == ["I", "I"]
}

test "a region can't break its line or control the terminal" {
  expect printed_regions(["n\u{1b}[2j", "n\n1", "nz"]) == ["N 1", "NZ", "N\u{fffd}[2J"]
}

test "no region can pass for a hidden location" {
  expect printed("1,Ann,a,,,east,,yes,\n2,Ann,a,,,a hidden location,,no,")
    == ["B or C in A HIDDEN LOCATION: 1 sighting", "B or C in a hidden location: 1 sighting"]
}

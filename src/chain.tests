import ./names { Spellings }

// Each revision has the columns from, subspecies, to and new_subspecies. They're called 1, 2 and so
// on in the ranges.
pub fn chain_of(revision_rows: [Str], range_rows: Str = "") -> Chain {
  var spellings = Spellings.new()
  in_order = revision_rows.map(rows => {
    revisions.parse("from,subspecies,to,new_subspecies\n{rows}", Set(), edit spellings)
  })

  versions = List.filled_by(in_order.size, at => {
    ranges.Version { revision_file: "{at + 1}", retired: Set(), changed: in_order[at].changed() }
  })

  by_version =
    ranges.parse("species,region,months,revision\n{range_rows}", versions, edit spellings)
  List.filled_by(in_order.size, at => Step { revision: in_order[at], ranges: by_version[at] })
}

pub fn seen(
  chain: Chain,
  recorded: Candidates,
  region: Text?,
  subspecies: Name? = none,
  used: Size = 0,
) -> Text {
  verdict = resolve(chain, used, recorded, subspecies, Place { region, months: places.all_year })
  "{verdict.species.join("|")} {verdict.reason.name}"
}

pub const split = "a,x,b,\na,y,c,"
pub const west_and_east = "b,west,all,\nb,middle,all,\nc,middle,all,\nc,east,all,"

test "an either-or record says why it's one" {
  chain = chain_of([split], west_and_east)
  expect seen(chain, ["a"], "middle") == "b|c overlap"
  expect seen(chain, ["a"], "north") == "b|c out_of_range"
  expect seen(chain, ["a"], none) == "b|c no_region"
  expect seen(chain_of([split], "b,west,all,"), ["a"], "west") == "b|c no_range"
}

test "a range never settles the observer's own either-or, but a lump does" {
  expect seen(chain_of([split], west_and_east), ["b", "c"], "east") == "b|c as_recorded"
  expect seen(chain_of(["c,,b,"]), ["b", "c"], "east") == "b renamed"
}

test "no range is used for any side of an either-or if two of them can meet" {
  chain = chain_of([split, "z,,y,\nz,,z,"], "{west_and_east}\ny,east,all,\nz,west,all,")
  expect seen(chain, ["a", "z"], "east") == "c|y as_recorded"
  expect seen(chain, ["a", "z", "c"], "east") == "b|c|y|z as_recorded"

  // This subspecies keeps a from becoming c.
  expect seen(chain, ["a", "z", "c"], "east", "x") == "b|c|y as_recorded"
}

test "whether two sides can meet depends on the record's list" {
  chain = chain_of(["a,,a,\na,,z,", split], west_and_east)
  expect seen(chain, ["a", "z"], "east") == "b|c|z as_recorded"
  expect seen(chain, ["a", "z"], "east", used: 1) == "c|z as_recorded"
}

test "a record skips the revisions that it uses, and their ranges" {
  chain = chain_of(["a,,a,\na,,b,", "a,,a,\na,,c,"], "a,east,all,1\nb,west,all,1\nc,west,all,")
  expect seen(chain, ["a"], "west") == "b by_range"
  expect seen(chain, ["a"], "west", used: 1) == "a|c no_range"
  expect seen(chain, ["a"], "west", used: 2) == "a unchanged"
}

test "a name that the last revision to have it took away is an old habit" {
  chain = chain_of(["a,,b,", "z,,y,", "b,,c,", "d,,a,"])
  expect seen(chain, ["a"], none, used: each(0..4)) == "c renamed"
  expect seen(chain, ["a"], none, used: 4) == "a unchanged"
  expect seen(chain, ["a", "d"], none, used: 3) == "a|c as_recorded"
  expect seen(chain, ["b", "a"], none, used: 4) == "a|c as_recorded"
}

test "a subspecies shows an old habit if all of its lines leave the name" {
  revisions: [Str] = ["a,x,a,\na,y,b,\na,z,a,\na,z,b,\na,,c,", "d,,a,"]
  chain = chain_of(revisions)
  expect seen(chain, ["a"], none, "y", used: 1) == "b by_subspecies"
  expect seen(chain, ["a"], none, each("x", "z", "unlisted"), used: 1) == "a unchanged"
  expect seen(chain, ["a"], none, used: 1) == "a unchanged"
  expect seen(chain, ["a"], none, "y", used: 2) == "b by_subspecies"
}

const moved = "a,x,a,\na,y,b,"

test "a subspecies is judged by the last revision that gives it under that name" {
  expect seen(chain_of([moved, "a,,a,\na,y,a,"]), ["a"], none, "y", used: 2) == "a unchanged"
  expect seen(chain_of([moved, "a,,a,\na,y,c,"]), ["a"], none, "y", used: 2) == "c by_subspecies"
  other = each("a,,a,\na,x,c,", "d,,d,\nd,y,a,")
  expect seen(chain_of([moved, other]), ["a"], none, "y", used: 2) == "b by_subspecies"
}

test "an old habit ends once revisions that the record uses lead back to its name" {
  chain = chain_of([moved, "b,,c,", "c,y,c,\nc,z,a,", "a,,d,"])
  expect List.filled_by(5, used => skipped(chain, used, "a", "y")) == [0, 0, 0, 3, 3]
}

test "another bird that takes the successor's name doesn't lead back" {
  chain = chain_of([moved, "b,,c,\nd,,b,", "b,,a,"])
  expect seen(chain, ["a"], none, "y", used: 3) == "c by_subspecies"
}

fn following_a(revision_rows: [Str]) -> Text {
  names_following(chain_of(revision_rows), ["a"]).keys().sorted().join(" ")
}

test "names follow by any lines and over several steps, but only in the revisions' order" {
  expect following_a([split, "y,,z,", "c,,d,\ne,,d,"]) == "a b c d"
  expect following_a(["b,,c,\na,,b,"]) == "b"
  expect following_a(["b,,c,", "a,,b,"]) == "a b"
}

test "a starting name is followed when it comes back, but not a successor that's reused" {
  expect following_a(["a,,b,", "c,,a,", "a,,d,"]) == "a b d"
  expect following_a(["a,,b,", "b,,c,\nd,,b,", "b,,e,"]) == "a b c"
}

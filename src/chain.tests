import ./names { Spellings }

// Each revision has the columns from, subspecies, to and new_subspecies. They're called 1, 2 and so
// on in the ranges.
pub fn chain_of(revision_rows: [Str], range_rows: Str = "") -> Chain {
  var spellings = Spellings.new()
  in_order = revision_rows.map(rows => {
    revisions.parse("from,subspecies,to,new_subspecies\n{rows}", Set(), edit spellings)
  })

  versions = List.filled_by(in_order.size, at => {
    ranges.Version { revision_file: "{at + 1}", retired: Set(), changed: in_order[at].changed() }
  })

  by_version =
    ranges.parse("species,region,months,revision\n{range_rows}", versions, edit spellings)
  List.filled_by(in_order.size, at => Step { revision: in_order[at], ranges: by_version[at] })
}

pub fn seen(
  chain: Chain,
  recorded: Candidates,
  region: Text?,
  subspecies: Name? = none,
  used: Size = 0,
) -> Text {
  verdict = resolve(chain, used, recorded, subspecies, Place { region, months: places.all_year })
  "{verdict.species.join("|")} {verdict.reason.name}"
}

pub const split = "a,x,b,\na,y,c,"
pub const west_and_east = "b,west,all,\nb,middle,all,\nc,middle,all,\nc,east,all,"

test "an either-or record says why it's one" {
  chain = chain_of([split], west_and_east)
  expect seen(chain, ["a"], "middle") == "b|c overlap"
  expect seen(chain, ["a"], "north") == "b|c out_of_range"
  expect seen(chain, ["a"], none) == "b|c no_region"
  expect seen(chain_of([split], "b,west,all,"), ["a"], "west") == "b|c no_range"
}

test "a range never settles the observer's own either-or, but a lump does" {
  expect seen(chain_of([split], west_and_east), ["b", "c"], "east") == "b|c as_recorded"
  expect seen(chain_of(["c,,b,"]), ["b", "c"], "east") == "b renamed"
}

test "no range is used for any side of an either-or if two of them can meet" {
  chain = chain_of([split, "z,,y,\nz,,z,"], "{west_and_east}\ny,east,all,\nz,west,all,")
  expect seen(chain, ["a", "z"], "east") == "c|y as_recorded"
  expect seen(chain, ["a", "z", "c"], "east") == "b|c|y|z as_recorded"

  // This subspecies keeps a from becoming c.
  expect seen(chain, ["a", "z", "c"], "east", "x") == "b|c|y as_recorded"
}

test "whether two sides can meet depends on the record's list" {
  chain = chain_of(["a,,a,\na,,z,", split], west_and_east)
  expect seen(chain, ["a", "z"], "east") == "b|c|z as_recorded"
  expect seen(chain, ["a", "z"], "east", used: 1) == "c|z as_recorded"
}

fn following_a(revision_rows: [Str]) -> Text {
  names_following(chain_of(revision_rows), ["a"]).keys().sorted().join(" ")
}

test "names follow by any lines and over several steps, but only in the revisions' order" {
  expect following_a([split, "y,,z,", "c,,d,\ne,,d,"]) == "a b c d"
  expect following_a(["b,,c,\na,,b,"]) == "b"
  expect following_a(["b,,c,", "a,,b,"]) == "a b"
}

test "a starting name is followed when it comes back, but not a successor that's reused" {
  expect following_a(["a,,b,", "c,,a,", "a,,d,"]) == "a b d"
  expect following_a(["a,,b,", "b,,c,\nd,,b,", "b,,e,"]) == "a b c"
}

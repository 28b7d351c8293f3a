import ./names { Spellings }

// Each revision has the columns from, subspecies, to and new_subspecies. They're called 1, 2 and so
// on in the ranges.
pub fn chain_of(revision_rows: [Str], range_rows: Str = "") -> Chain {
  var spellings = Spellings.new()
  in_order = revision_rows.map(rows => {
    revisions.parse("from,subspecies,to,new_subspecies\n{rows}", Set(), edit spellings)
  })

  summaries = List.filled_by(in_order.size, at => {
    ranges.RevisionSummary { file: "{at + 1}", retired: Set(), changed: in_order[at].changed() }
  })

  by_revision =
    ranges.parse("species,region,months,revision\n{range_rows}", summaries, edit spellings)
  List.filled_by(in_order.size, at => Step { revision: in_order[at], ranges: by_revision[at] })
}

pub const split = "a,x,b,\na,y,c,"
pub const west_and_east = "b,west,all,\nb,middle,all,\nc,middle,all,\nc,east,all,"

fn following_a(revision_rows: [Str]) -> Text {
  names_following(chain_of(revision_rows), ["a"]).keys().sorted().join(" ")
}

test "names follow by any lines and over several steps, but only in the revisions' order" {
  expect following_a([split, "y,,z,", "c,,d,\ne,,d,"]) == "a b c d"
  expect following_a(["b,,c,\na,,b,"]) == "b"
  expect following_a(["b,,c,", "a,,b,"]) == "a b"
}

test "a starting name is followed when it comes back, but not a successor that's reused" {
  expect following_a(["a,,b,", "c,,a,", "a,,d,"]) == "a b d"
  expect following_a(["a,,b,", "b,,c,\nd,,b,", "b,,e,"]) == "a b c"
}

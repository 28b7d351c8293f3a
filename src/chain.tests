import ./names { Spellings }

// Each revision has the columns from, subspecies, to and new_subspecies. They're called 1, 2 and so
// on in the ranges.
pub fn chain_of(revision_rows: [Str], range_rows: Str = "") -> Chain {
  var spellings = Spellings.new()
  in_order = revision_rows.map(rows => {
    revisions.parse("from,subspecies,to,new_subspecies\n{rows}", Set(), edit spellings)
  })

  summaries = List.filled_by(in_order.size, at => {
    ranges.RevisionSummary { file: "{at + 1}", retired: Set(), changed: in_order[at].changed() }
  })

  by_revision =
    ranges.parse("species,region,months,revision\n{range_rows}", summaries, edit spellings)
  List.filled_by(in_order.size, at => Step { revision: in_order[at], ranges: by_revision[at] })
}

// Subspecies x of a becomes b, which is western, and y becomes c. Both are in the middle.
pub const split = "a,x,b,\na,y,c,"
pub const west_and_east = "b,west,all,\nb,middle,all,\nc,middle,all,\nc,east,all,"

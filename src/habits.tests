import ./chain { chain_of }
import ./verdicts { seen }

test "a record skips the revisions that it uses, and their ranges" {
  chain = chain_of(["a,,a,\na,,b,", "a,,a,\na,,c,"], "a,east,all,1\nb,west,all,1\nc,west,all,")
  expect seen(chain, ["a"], "west") == "b by_range"
  expect seen(chain, ["a"], "west", version: 1) == "a|c no_range"
  expect seen(chain, ["a"], "west", version: 2) == "a unchanged"
}

test "a name that the last revision to have it took away is an old habit" {
  chain = chain_of(["a,,b,", "z,,y,", "b,,c,", "d,,a,"])
  expect seen(chain, ["a"], none, version: each(0..4)) == "c renamed"
  expect seen(chain, ["a"], none, version: 4) == "a unchanged"
  expect seen(chain, ["a", "d"], none, version: 3) == "a|c as_recorded"
  expect seen(chain, ["b", "a"], none, version: 4) == "a|c as_recorded"
}

test "a subspecies shows an old habit if all of its lines leave the name" {
  revisions: [Str] = ["a,x,a,\na,y,b,\na,z,a,\na,z,b,\na,,c,", "d,,a,"]
  chain = chain_of(revisions)
  expect seen(chain, ["a"], none, "y", version: 1) == "b by_subspecies"
  expect seen(chain, ["a"], none, each("x", "z", "unlisted"), version: 1) == "a unchanged"
  expect seen(chain, ["a"], none, version: 1) == "a unchanged"
  expect seen(chain, ["a"], none, "y", version: 2) == "b by_subspecies"
}

const moved = "a,x,a,\na,y,b,"

test "a subspecies is judged by the last revision that gives it under that name" {
  expect seen(chain_of([moved, "a,,a,\na,y,a,"]), ["a"], none, "y", version: 2) == "a unchanged"
  expect seen(chain_of([moved, "a,,a,\na,y,c,"]), ["a"], none, "y", version: 2) == "c by_subspecies"
  other = each("a,,a,\na,x,c,", "d,,d,\nd,y,a,")
  expect seen(chain_of([moved, other]), ["a"], none, "y", version: 2) == "b by_subspecies"
}

test "an old habit ends once revisions that the record uses lead back to its name" {
  chain = chain_of([moved, "b,,c,", "c,y,c,\nc,z,a,", "a,,d,"])
  expect List.filled_by(5, version => skipped(chain, version, "a", "y")) == [0, 0, 0, 3, 3]
}

test "another bird that takes the successor's name doesn't lead back" {
  chain = chain_of([moved, "b,,c,\nd,,b,", "b,,a,"])
  expect seen(chain, ["a"], none, "y", version: 3) == "c by_subspecies"
}

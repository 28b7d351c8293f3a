import ./chain { chain_of, split, west_and_east }
import ./verdicts { seen }

test "a range never settles the observer's own either-or, but a lump does" {
  expect seen(chain_of([split], west_and_east), ["b", "c"], "east") == "b|c as_recorded"
  expect seen(chain_of(["c,,b,"]), ["b", "c"], "east") == "b renamed"
}

test "no range is used for any side of an either-or if two of them can meet" {
  chain = chain_of([split, "z,,y,\nz,,z,"], "{west_and_east}\ny,east,all,\nz,west,all,")
  expect seen(chain, ["a", "z"], "east") == "c|y as_recorded"
  expect seen(chain, ["a", "z", "c"], "east") == "b|c|y|z as_recorded"

  // This subspecies keeps a from becoming c.
  expect seen(chain, ["a", "z", "c"], "east", "x") == "b|c|y as_recorded"
}

test "whether two sides can meet depends on the record's list" {
  chain = chain_of(["a,,a,\na,,z,", split], west_and_east)
  expect seen(chain, ["a", "z"], "east") == "b|c|z as_recorded"
  expect seen(chain, ["a", "z"], "east", version: 1) == "c|z as_recorded"
}

import ./chain { chain_of, split, west_and_east }
import ./verdicts { seen }

test "a name is followed through every revision, and swapped names don't run together" {
  chain = chain_of(["a,,b,\nb,,a,", "b,,c,"])
  expect seen(chain, ["a"], none) == "c renamed"
  expect seen(chain, ["b"], none) == "a renamed"
  expect seen(chain, ["z"], none) == "z unchanged"
}

test "a split that's lumped again leaves no doubt" {
  expect seen(chain_of([split, "b,,a,\nc,,a,"]), ["a"], none) == "a unchanged"
}

test "a vagrant keeps its identity through a lump and a split" {
  lump = "b,,a,x\nc,,a,y"
  expect seen(chain_of([lump, split], west_and_east), ["b"], "east") == "b by_subspecies"
  expect seen(chain_of([split, lump, split], west_and_east), ["a"], "middle") == "b|c overlap"
}

test "a bird that's still either-or at a lump doesn't become what it was lumped with" {
  revisions: [Str] = [
    "herring,,herring,\nherring,,thayer,",
    "thayer,,iceland,thayeri",
    "iceland,thayeri,thayer,\niceland,glaucoides,iceland,",
  ]

  chain = chain_of(revisions, "herring,gb,all,\niceland,gb,all,\niceland,gl,all,\nthayer,us,all,")
  expect seen(chain, ["herring"], "gl") == "herring|thayer out_of_range"
  expect seen(chain, ["herring"], "gb") == "herring by_range"
}

test "each side of an either-or keeps its own subspecies when they're lumped" {
  revisions: [Str] = ["a,,b,\na,,c,", "b,,d,x\nc,,d,y", "d,x,b,\nd,y,c,\nd,z,d,"]
  chain = chain_of(revisions, "{west_and_east}\nd,west,all,")
  expect seen(chain, ["a"], "west") == "b by_range"
  expect seen(chain, ["a"], none) == "b|c no_region"
}

test "a pair that's split and lumped again and again doesn't double the work each time" {
  revisions = List.filled_by(60, at => if at % 2 == 0 { "a,,b,\na,,c," } else { "b,,a,x\nc,,a,y" })
  expect seen(chain_of(revisions), ["a"], none) == "a unchanged"
}

test "an earlier revision's own ranges settle what the final ones can't" {
  final = "b,west,all,\nd,west,all,"
  expect seen(chain_of([split, "c,,d,"], final), ["a"], "west") == "b|d overlap"
  expect seen(chain_of([split, "c,,d,"], "{final}\nb,west,all,1\nc,east,all,1"), ["a"], "west")
    == "b by_range"
}

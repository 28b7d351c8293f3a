import ./chain { chain_of, split, west_and_east }
import ./verdicts { seen }

const scrub_jays = """
  from,subspecies,to
  Western Scrub-Jay,californica,California Scrub-Jay
  Western Scrub-Jay,obscura,California Scrub-Jay
  Western Scrub-Jay,woodhouseii,Woodhouse's Scrub-Jay
  Gray Jay,,Canada Jay
  """

fn becomes(species: Str, subspecies: [Name]) -> List<Name> {
  lines = revisions.read(scrub_jays).lines_from(species)
  successors(for_subspecies(lines, subspecies) else lines)
}

expect becomes("mallard", []) == ["mallard"]
expect becomes("gray jay", ["obscura"]) == ["canada jay"]

test "a subspecies that the split names picks its successor, and any other leaves them all" {
  both: List<Name> = ["california scrub jay", "woodhouse's scrub jay"]
  expect becomes("western scrub jay", ["obscura"]) == ["california scrub jay"]
  expect becomes("western scrub jay", ["texana", "woodhouseii", "obscura"]) == [both[1]]
  expect becomes("western scrub jay", ["texana"]) == both
  expect becomes("western scrub jay", []) == both
}

test "a subspecies comes before the range" {
  chain = chain_of([split], west_and_east)
  expect seen(chain, ["a"], "east") == "c by_range"
  expect seen(chain, ["a"], "east", "x") == "b by_subspecies"
  expect seen(chain, ["a"], "east", "unlisted") == "c by_range"
}

test "a line with no subspecies doesn't stand for all the others" {
  expect seen(chain_of(["a,x,b,\na,,c,"], west_and_east), ["a"], "west", "y") == "b by_range"
}

test "a later lump's subspecies doesn't show which way a recorded one goes" {
  chain = chain_of(["a,,b,\na,,c,", "c,,d,x"], "b,west,all,\nd,east,all,")
  expect seen(chain, ["a"], "west", "x") == "b by_range"
}

test "the range chooses only among the species that have the subspecies" {
  chain = chain_of(["a,x,b,\na,x,c,\na,y,d,"], "{west_and_east}\nd,east,all,\nd,north,all,")
  expect seen(chain, ["a"], "east", "x") == "c by_range"
  expect seen(chain, ["a"], "north", "x") == "b|c out_of_range"
}

test "a subspecies that only a later revision names still comes before the range" {
  chain = chain_of([split, "c,,d,", "d,z,e,\nd,,d,"], "b,west,all,1\nc,east,all,1\nb,west,all,")
  expect seen(chain, ["a"], "west", "z") == "e by_subspecies"
}

test "a recorded subspecies that's named later comes before a lump's, and before the range" {
  lump = "l,,a,x"
  last = "b,,b,\nb,x,d,\nc,,c,\nc,z,e,"
  chain = chain_of([lump, each("a,,b,\na,,c,", split), last], "d,west,all,\ne,east,all,")
  expect seen(chain, ["l"], each("west", "east"), "z") == "e by_subspecies"
  expect seen(chain, ["l"], "east", "unlisted") == "d by_subspecies"
}

test "a lump's subspecies chooses among the ways that the recorded one leaves" {
  chain = chain_of(["l,,a,x", split, "b,,b,\nb,z,d,\nc,,c,\nc,z,e,"], "d,west,all,\ne,east,all,")
  expect seen(chain, ["l"], "east", "z") == "d by_subspecies"
}

test "a lump's subspecies comes before the range, where the recorded one leaves both ways open" {
  ranges = "b,west,all,\nc,east,all,"
  named_now = chain_of(["l,,a,x", "a,z,b,\na,z,c,\na,x,b,"], ranges)
  named_later = chain_of(["l,,a,x", "a,,b,\na,,c,", "b,,b,\nb,z,b,\nb,x,b,\nc,,c,\nc,z,c,"], ranges)
  expect seen(each(named_now, named_later), ["l"], "east", "z") == "b by_subspecies"
}

test "a subspecies that no revision names doesn't change which lump is asked first" {
  revisions: [Str] = ["l,,m,x", "m,,a,y", "a,,b,\na,,c,", "b,,b,\nb,x,d,\nc,,c,\nc,y,e,"]
  chain = chain_of(revisions, "d,west,all,\ne,east,all,")
  expect seen(chain, ["l"], "east") == "d by_subspecies"
  expect seen(chain, ["l"], "east", "unlisted") == "d by_subspecies"
}

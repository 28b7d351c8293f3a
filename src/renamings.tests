import ./chain { chain_of }

fn of_a(revision_rows: [Str], possible: Versions = [0]) -> Text {
  found = certain(chain_of(revision_rows), possible, "a", "x")
  Set.of(found.map(renaming => "{renaming.name}{renaming.count}")).keys().join(" ")
}

test "a record is renamed or lumped until it's split, even if its subspecies settles that" {
  expect of_a(["z,,y,", "a,,b,\na,x,b,", "b,,c,\nd,,c,", "c,x,e,\nc,y,f,", "e,,g,"]) == "b2 c3"
  expect of_a(["a,,b,\na,,c,", "b,,d,\nc,,d,"]) == ""
}

test "a renaming has to come about from every list, by an old habit if need be" {
  expect of_a(["a,,b,"], [0, 1]) == "b1"
  expect of_a(["a,,a,\na,,c,", "a,,b,"], [1, 2]) == "b2"
  expect of_a(["a,,a,\na,,c,", "a,,b,"], [0, 1]) == ""
  expect of_a(["a,,b,", "c,,a,", "a,,b,"], [0, 2]) == "b3"
}

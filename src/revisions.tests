const scrub_jays = """
  from,subspecies,to
  Western Scrub-Jay,californica,California Scrub-Jay
  Western Scrub-Jay,obscura,California Scrub-Jay
  Western Scrub-Jay,woodhouseii,Woodhouse's Scrub-Jay
  Gray Jay,,Canada Jay
  """

fn read(text: Str, retired: [Name] = []) -> Revision {
  var spellings = Spellings.new()
  parse(text, Set.of(retired), edit spellings)
}

fn becomes(species: Str, subspecies: [Name]) -> List<Name> {
  rules = read(scrub_jays).rules_for(species)
  successors(for_subspecies(rules, subspecies) else rules)
}

expect becomes("mallard", []) == ["mallard"]
expect becomes("gray jay", ["obscura"]) == ["canada jay"]

test "a subspecies that the split names picks its successor, and any other leaves them all" {
  both: List<Name> = ["california scrub jay", "woodhouse's scrub jay"]
  expect becomes("western scrub jay", ["obscura"]) == ["california scrub jay"]
  expect becomes("western scrub jay", ["texana", "woodhouseii", "obscura"]) == [both[1]]
  expect becomes("western scrub jay", ["texana"]) == both
  expect becomes("western scrub jay", []) == both
}

test "a name is retired unless it's a successor too, and can come back" {
  var retired = Set<Name>()
  read("from,to\nA,A\nA,B\nC,B").update_retired(edit retired)
  expect retired.keys() == ["c"]
  read("from,to\nB,C").update_retired(edit retired)
  expect retired.keys() == ["b"]
}

expect read("from,to\nA,A\nB,B\nB,C\nD,E\nF-f,F F").changed() == Set.of(["b", "c", "d", "e"])

test "a revision that can't be meant is refused" {
  expect read(each("from,to\nA,", "from,to\nA,\u{200b}")) fails sheet.problem(2, "to is empty")
  expect read("from,to\nA,B | C") fails sheet.problem(
    2,
    "to has a |. Give each species its own line",
  )
  expect read("from,to\nA,B", retired: ["a"]) fails sheet.problem(
    2,
    "an earlier revision took A off the list. Are they in order?",
  )
  expect read("from,subspecies,to\nA,x,B") fails sheet.problem(
    2,
    "add a line with no subspecies, to say what the rest of A becomes",
  )
}

pub fn read(text: Str, retired: [Name] = []) -> Revision {
  var spellings = Spellings.new()
  parse(text, Set.of(retired), edit spellings)
}

test "a name is retired unless it's a successor too, and can come back" {
  var retired = Set<Name>()
  read("from,to\nA,A\nA,B\nC,B").update_retired(edit retired)
  expect retired.keys() == ["c"]
  read("from,to\nB,C").update_retired(edit retired)
  expect retired.keys() == ["b"]
}

expect read("from,to\nA,A\nB,B\nB,C\nD,E\nF-f,F F").changed() == Set.of(["b", "c", "d", "e"])

test "a revision that can't be meant is refused" {
  expect read(each("from,to\nA,", "from,to\nA,\u{200b}")) fails sheet.problem(2, "to is empty")
  expect read("from,to\nA,B | C") fails sheet.problem(
    2,
    "to has a |. Give each species its own line",
  )
  expect read("from,to\nA,B", retired: ["a"]) fails sheet.problem(
    2,
    "an earlier revision took A off the list. Are they in order?",
  )
  expect read("from,subspecies,to\nA,x,B") fails sheet.problem(
    2,
    "add a line with no subspecies, to say what the rest of A becomes",
  )
}

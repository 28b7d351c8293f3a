fn birds(text: Str) -> List<Text> {
  refuse_other_columns(text, ["bird", "call"])
  var found = List<Text>()
  each_row(text, ["bird"], row => found.push("{row.filled("bird")}:{row.get("call")}"))
  found
}

expect birds("\u{feff}Call, BIRD ,note\r\ntic, Robin ,\r\n,,\r\n") == ["Robin:tic"]
expect birds("bird\n\"Tit, Blue\"\n") == ["Tit, Blue:"]

test "a wrong header is refused" {
  expect birds("") fails problem(1, "these columns are missing: bird")
  expect birds("bird,cal\n") fails problem(1, "the column \"cal\" isn't one of bird, call or note")
  expect birds("bird,Bird\n") fails BadSheet { .. }
}

test "every bad row is reported, as far as the CSV can be read" {
  _ = birds("bird,call\n,a\nWren,b\n,c\nJay\n,d\n") catch e {
    expect e.problems.map(each => each.line_number) == [2, 4, 5]
    expect e.problems[0].message == "bird is empty"
    return
  }

  expect false
}

fn found(recorded: Str) -> Text {
  parse("species\nRuff\nGray Jay\nJay\nʻIʻiwi").found_in(names.key(recorded)).join(", ")
}

test "a name is found beside anything but a letter" {
  expect found(each("Ruff", "Ruff?", "2ruff3", "«Ruff»", "Ruff♀", "Ruff’s", "x-Ruff_x")) == "ruff"
  expect found("('i'iwi)") == "'i'iwi"
}

test "a letter of any script makes it part of another word" {
  expect found(each("Ruffed", "Scruff", "Ruffé", "éRuff", "Ruff鳥", "Ruff\u{ad}ed", "Ruf")) == ""
}

test "every name is found, even inside another or after a near miss" {
  expect found("Ruffed Grouse/Ruff") == "ruff"
  expect found("gray GRAY – jay or ruff") == "gray jay, jay, ruff"
  expect found("Grey Jay") == "jay"
}

expect found("{"a ".repeat(50_000)}Ruff") == "ruff"

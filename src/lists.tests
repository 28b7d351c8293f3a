const alike = Adoption { files: ["a/2010.csv", "b/2010.csv", "b/none.csv"] }

test "recorded_under names a revision as the ranges do, or says none" {
  expect alike.list_called("none") == 0
  expect alike.list_called("b/2010.csv") == 2
  expect alike.list_called("none.csv") == 3
  expect alike.list_called("2010") fails BadRow {
    message: "several revisions are called 2010. Give the folder too",
  }

  expect alike.list_called(each("2016", "None", "b/2010", "1")) fails BadRow {
    message: "recorded_under must be a revision's file, none or empty",
  }
}

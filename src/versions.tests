const alike = Adoption { files: ["a/2010.csv", "b/2010.csv", "b/none.csv"] }

test "recorded_under names a revision as the ranges do, or says none" {
  expect alike.version_called("none") == 0
  expect alike.version_called("b/2010.csv") == 2
  expect alike.version_called("none.csv") == 3
  expect alike.version_called("2010") fails BadRow {
    message: "several revisions are called 2010. Give the folder too",
  }

  expect alike.version_called(each("2016", "None", "b/2010", "1")) fails BadRow {
    message: "recorded_under must be a revision's file, none or empty",
  }
}

fn read(rows: Str) -> Adoption {
  parse("revision,date\n{rows}", ["a.csv", "b.csv", "c.csv", "d.csv"])
}

fn versions_on(rows: Str, date: Str) -> List<Version> {
  read(rows).versions_during(places.parse_date(date).days)
}

test "a date allows each list that was in use on any of its days" {
  rows = "c.csv,2018-12-31\na,2010-08-01\nb, 2010-08-31"
  expect versions_on(rows, each("0000", "2010-07", "2010-07-31")) == [0]
  expect versions_on(rows, each("2010-08-01", "2010-08-30")) == [1]
  expect versions_on(rows, "2010-08") == [1, 2]
  expect versions_on(rows, "2010") == [0, 1, 2]
  expect versions_on(rows, "2018") == [2, 3]
  expect versions_on(rows, each("2019", "9999-12-31")) == [3]
  expect versions_on(rows, "") == [0, 1, 2, 3]
  expect versions_on("", each("", "2010")) == [0]
}

test "no list was in use between two revisions that share a day" {
  rows = "a,2010-01-01\nb,2010-01-01\nc,2010-06-01\nd,2010-06-01"
  expect versions_on(rows, "") == [0, 2, 4]
  expect versions_on(rows, "2010") == [2, 4]
}

test "a mistake in the adopted days is reported by its line" {
  not_a_day = "date must be a full, real day such as 2018-08-15"
  (row, message) = each(
    ("e,2011-01-01", "no revision's file is called e"),
    (",2011-01-01", "revision is empty"),
    ("a.csv,2010-08-01", "line 2 has the same revision"),
    ("b,2011-02-29", not_a_day),
    ("b,2011-02", not_a_day),
    ("b,2011", not_a_day),
    ("b,", not_a_day),
    ("c,2011-01-01", "b.csv comes first, but has no line"),
    ("b,2010-07-31", "a.csv comes first, but has a later day"),
  )

  expect read("a,2010-08-01\n{row}") fails sheet.problem(3, message)
}

test "the adopted days may have a note, but no other column" {
  expect parse("Date,note,REVISION\n1970-01-02,voted,a", ["a.csv"]).days == [1]
  expect parse("revision,date,until", ["a.csv"]) fails BadSheet { .. }
}

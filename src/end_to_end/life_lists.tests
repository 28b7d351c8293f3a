// What a member is told if they recorded one bird under its old name and its new one.
import server/scenarios
import ../main { with_empty_disk }
import ./harness { Setup, rows_of, saved }
import ./samples { busy_forum, jay_renaming, jay_split, jays }

test "a bird that was recorded under its old name and its new one is one species" with scenarios {
  with_empty_disk(() => {
    rows = """
      1,Ann,Gray Jay,,2015-06-01,CA-BC,1,no,
      2,Ann,Canada Jay,,2019-06-01,CA-BC,1,no,
      3,Bo,Thayer's Gull,,2007-12-30,US-CA,1,no,
      4,Bo,Iceland Gull,,2009-02-14,US-NY,1,no,
      5,Cy,Winter Wren,,2021-06-01,US-CA,1,no,none
      6,Cy,Winter Wren,,2010,CA-BC,1,no,2010
      """

    setup = Setup {
      ..busy_forum,
      adopted: "2018.csv,2018-08-15\n2010,2010-08-01",
      extra_columns: ["recorded_under"],
    }

    result = setup.convert(rows)
    expect result.exit_code == 0 and result.stdout == """
      Members              3
      Sightings            6
      Birds counted        6
      Hidden locations     0
      Certain              6
        unchanged          3
        renamed or lumped  2
        by range           1
      Either-or            0

      """

    expect rows_of("members.csv") == [
      "Ann,1,1,0,0,0,1,members/ann.txt",
      "Bo,2,1,0,1,0,0,members/bo.txt",
      "Cy,1,2,1,0,0,0,members/cy.txt",
    ]

    expect saved("members/ann.txt") == """
      Life list of Ann
      1 species before the revisions, 1 after.

      Under a new name
        Gray Jay, now Canada Jay

      """
  })
}

test "a new name stays on the list before unless all of its records repeat another" with scenarios {
  // Each record is a species, a date and a count. The numbers are those of members.csv.
  (records, numbers) = each(
    ("Gray Jay,2015,1;Canada Jay,2019,1;Canada Jay,2017,1", "2,1,0,1,0,0"),
    ("Gray Jay,2015,1;Canada Jay,2018,1", "2,1,0,1,0,0"),
    ("Gray Jay,2015,0;Canada Jay,2019,1", "1,1,0,0,0,0"),
    ("Gray Jay,2015,1;Canada Jay,2019,1;Canada Jay,2017,0", "1,1,0,0,0,1"),
    ("Gray Jay,2015,1;Canada Jay,2019,1;Canada Jay | Mallard,2017,1", "1,1,0,0,0,1"),
    ("Gray Jay | Mallard,2015,1;Canada Jay,2019,1", "1,1,0,0,0,0"),
    ("Canada Jay,2019,1;Gray Jay,2021,1;Gray Jay,,1", "1,1,0,0,0,1"),
    ("Thayer's Gull,2007,1;Iceland Gull,2019,1", "1,1,0,0,0,1"),
    ("Winter Wren,2009,1;Pacific Wren,2019,1", "2,1,0,1,0,0"),
  )

  var rows = ""
  for id, record in records.split(';').list() {
    cells = record.split(',').list()
    rows.add("{id},Ann,{cells[0]},,{cells[1]},US-CA,{cells[2]},no\n")
  }

  with_empty_disk(() => {
    expect busy_forum.convert(rows).exit_code == 0
    expect rows_of("members.csv") == ["Ann,{numbers},members/ann.txt"]
  })
}

// Returns the report of a member with a Gray Jay in Oregon, and a Canada Jay from after its split.
fn report_on_jays(setup: Setup, gray_jay_date: Str) -> Text {
  rows = "1,Ann,Gray Jay,,{gray_jay_date},US-OR,1,no,\n2,Ann,Canada Jay,,2024,CA,1,no,"
  expect Setup { ..setup, adopted: "2018,2018-08-15\n2023,2023-11-01" }.convert(rows).exit_code == 0
  saved("members/ann.txt")
}

test "a later split of a new name doesn't put it back on the list before" with scenarios {
  with_empty_disk(() => {
    expect report_on_jays(jays, "2015") == """
      Life list of Ann
      1 species before the revisions, 2 after.

      Gained
        Canada Jay, from Canada Jay
        Oregon Jay, from Gray Jay

      Lost
        Gray Jay, now Oregon Jay

      """
  })
}

test "a record with a vague date has to take a new name from all of its lists" with scenarios {
  // From August 2018 on, Gray Jay is another bird's name.
  reused = Setup {
    ..jays,
    revisions: [(2018, "{jay_renaming}\nSiberian Jay,Gray Jay"), (2023, jay_split)],
  }

  (date, before) = each(("2017", 1), ("2018", 2))
  with_empty_disk(() => {
    expect report_on_jays(reused, date).contains("\n{before} species before the revisions")
  })
}

// Which revisions a record goes through, by its date, its `recorded_under` and its old habits.
import csv
import random
import server/scenarios { CommandResult, read_file, run_command, write_file }
import ../main { with_empty_disk }
import ../model { Forum }
import ./harness { Setup, column_of, convert_generated, failure, rows_of, saved }
import ./samples { busy_forum, jay_renaming, wren_ranges, wren_split }

const with_recorded_under = Setup { ..busy_forum, adopted: none, extra_columns: ["recorded_under"] }

test "a record skips the revisions that recorded_under names, whatever its date" with scenarios {
  with_empty_disk(() => {
    rows = """
      1,Ann,Winter Wren,,2005-06-01,CA-BC,1,no,2018.csv
      2,Ann,Winter Wren,,2021-06-01,CA-BC,1,no,
      3,Ann,Northern Goshawk,,2005-06-01,GB,1,no,2023
      """

    expect with_recorded_under.convert(rows) == CommandResult {
      stdout: """
        Members           1
        Sightings         3
        Birds counted     3
        Hidden locations  0
        Certain           2
          unchanged       1
          by range        1
        Either-or         1
          ranges overlap  1

        """,
    }

    expect column_of("sightings.csv", "species")
      == ["Winter Wren", "Pacific Wren | Winter Wren", "Eurasian Goshawk"]
    expect column_of("sightings.csv", "recorded_under") == ["2018.csv", "", "2023"]
  })
}

test "recorded_under is kept private like any extra column, even in a refusal" with scenarios {
  with_empty_disk(() => {
    row = "1,Ann,Winter Wren,,2021-06-01,CA-BC,1,yes"
    expect with_recorded_under.convert("{row},Nest tree")
      == failure(1, "sightings.csv:2: recorded_under must be a revision's file, none or empty")
    respelled = Setup { ..with_recorded_under, extra_columns: [" Recorded_Under"] }
    expect respelled.convert("{row}, 2010").exit_code == 0
    expect rows_of("sightings.csv")
      == ["1,Ann,Winter Wren,no,Winter Wren,,2021-06-01,1,unchanged,yes,,"]
    expect rows_of("hidden-locations.csv") == ["1,CA-BC, 2010"]
  })
}

// This doesn't ask the model. It leaves out subspecies, which may show an old habit.
test "results that say they use the last revision aren't converted again" (seed: u64)
    with scenarios {
  var forum = Forum.new(seed, sensitive: ""), rng = random.new(~seed)
  forum.draw_lists(edit rng)
  with_empty_disk(() => {
    expect convert_generated(forum).exit_code == 0

    species = column_of("sightings.csv", "species")
    last = forum.arguments().cut_last(' ').1 else panic("there's a revision")
    var again = "id,member,species,subspecies,date,region,count,hidden,recorded_under\n"
    for id, cell in species { again.add("{id},ann,{cell},,,N-1,1,no,{last}\n") }
    write_file("s", again)
    expect run_command(forum.arguments("again")).exit_code == 0

    public = csv.rows(read_file("again/sightings.csv") else panic("it was saved"), ',')
    expect public[1..].map(row => row[2]) == species
    expect (read_file("again/members/ann.txt") else "").contains("Your list is the same.")
      == (species.size > 0)
  })
}

const with_sensitive_wren = Setup { ..busy_forum, sensitive: "Pacific Wren" }

test "a record from the day of adoption on is neither split again nor hidden" with scenarios {
  with_empty_disk(() => {
    rows = """
      1,Ann,Winter Wren,,2010-07-31,CA-BC,1,no
      2,Ann,Winter Wren,,2010-08-01,CA-BC,1,no
      3,Bo,Winter Wren,,2021-12-01,US-CA,1,no
      4,Bo,Northern Goshawk,,2024-04-01,US-NY,2,no
      """

    result = with_sensitive_wren.convert(rows)
    expect result.exit_code == 0 and result.stdout == """
      Members           2
      Sightings         4
      Birds counted     5
      Hidden locations  1
      Certain           3
        unchanged       2
        by range        1
      Either-or         1
        ranges overlap  1

      """

    expect column_of("sightings.csv", "species")
      == ["Pacific Wren | Winter Wren", "Winter Wren", "Winter Wren", "American Goshawk"]
    expect rows_of("hidden-locations.csv") == ["1,CA-BC"]
  })
}

test "a record with a vague date is converted from each list that it may be on" with scenarios {
  with_empty_disk(() => {
    rows = """
      1,Ann,Winter Wren,,2010,US-CA,1,no
      2,Ann,Winter Wren,,2010,US-NY,1,no
      3,Ann,Winter Wren,,,CA-BC,1,no
      4,Bo,Winter Wren,,2010-07,US-CA,1,no
      5,Bo,Winter Wren,,2010-08,US-CA,1,no
      6,Bo,Gray Jay,,,CA-BC,1,no
      7,Bo,Winter Wren | House Wren,,2010,US-CA,1,no
      """

    result = with_sensitive_wren.convert(rows)
    expect result.exit_code == 0 and result.stdout == """
      Members                  2
      Sightings                7
      Birds counted            7
      Hidden locations         4
      Certain                  4
        unchanged              1
        renamed or lumped      1
        by range               2
      Either-or                3
        recorded as either-or  1
        list unknown           2

      """

    expect rows_of("sightings.csv") == [
      "1,Ann,Pacific Wren | Winter Wren,yes,Winter Wren,,2010,1,list unknown,yes,",
      "2,Ann,Winter Wren,no,Winter Wren,,2010,1,by range,no,US-NY",
      "3,Ann,Pacific Wren | Winter Wren,yes,Winter Wren,,,1,list unknown,yes,",
      "4,Bo,Pacific Wren,no,Winter Wren,,2010-07,1,by range,yes,",
      "5,Bo,Winter Wren,no,Winter Wren,,2010-08,1,unchanged,no,US-CA",
      "6,Bo,Canada Jay,no,Gray Jay,,,1,renamed or lumped,no,CA-BC",
      "7,Bo,House Wren | Pacific Wren | Winter Wren,yes,Winter Wren | House Wren,,2010,1,"
        + "recorded as either-or,yes,",
    ]
  })
}

test "a revision that's adopted too early, or one that's unknown, stops the run" with scenarios {
  with_empty_disk(() => {
    wren = "1,Ann,Winter Wren,,2021-06-01,CA-BC,1,no"
    expect Setup { ..busy_forum, adopted: "2010,2018-08-16\n2018,2018-08-15" }.convert(wren)
      == failure(1, "adopted.csv:3: 2010.csv comes first, but has a later day")
    expect Setup { ..busy_forum, adopted: none }.convert(wren, "--adopted gone.csv")
      == failure(2, "gone.csv: no such file or folder")

    rows = "{wren},2010\n2,Ann,Gray Jay,,2021-06-01,CA-BC,1,no,2016"
    expect Setup { ..busy_forum, extra_columns: ["recorded_under"] }.convert(rows)
      == failure(1, "sightings.csv:3: recorded_under must be a revision's file, none or empty")
    expect read_file("out/sightings.csv") is none
  })
}

test "a record with an old name or subspecies is still converted" with scenarios {
  with_empty_disk(() => {
    rows = """
      1,Ann,Gray Jay,,2021-06-01,CA-BC,1,no
      2,Ann,Western Scrub-Jay,,2021-06-02,US-CA,1,no
      3,Ann,Winter Wren,pacificus,2021-06-03,US-NY,1,no
      4,Ann,Winter Wren,hiemalis,2021-06-04,US-CA,1,no
      5,Ann,Thayer's Gull | Iceland Gull,,2021-01-05,US-CA,1,no
      """

    result = with_sensitive_wren.convert(rows)
    expect result.exit_code == 0 and result.stdout == """
      Members              1
      Sightings            5
      Birds counted        5
      Hidden locations     1
      Certain              5
        unchanged          1
        renamed or lumped  2
        by subspecies      1
        by range           1
      Either-or            0

      """

    expect column_of("sightings.csv", "species")
      == ["Canada Jay", "California Scrub-Jay", "Pacific Wren", "Winter Wren", "Iceland Gull"]
    expect rows_of("hidden-locations.csv") == ["3,US-NY"]
  })
}

test "a later line that keeps a name doesn't cancel an old habit" with scenarios {
  setup = Setup {
    revisions: [
      (2010, wren_split),
      (2018, "{jay_renaming}\nWinter Wren,Winter Wren\nIsland Wren,Winter Wren"),
    ],
    ranges: wren_ranges,
    sensitive: "Pacific Wren",
    adopted: busy_forum.adopted,
  }

  with_empty_disk(() => {
    result = setup.convert("""
      1,Ann,Winter Wren,pacificus,2021-05-05,US-CA,1,no,
      2,Ann,Winter Wren,hiemalis,2021-05-06,US-CA,1,no,
      3,Ann,Winter Wren,,2021-05-07,US-CA,1,no,
      """)

    expect column_of("sightings.csv", "species") == ["Pacific Wren", "Winter Wren", "Winter Wren"]
    expect column_of("hidden-locations.csv", "id") == ["1"]
    expect result.exit_code == 0 and result.stdout == """
      Members           1
      Sightings         3
      Birds counted     3
      Hidden locations  1
      Certain           3
        unchanged       2
        by subspecies   1
      Either-or         0

      """
  })
}

test "a later line that keeps a name and gives the subspecies does end its habit" with scenarios {
  kept = "from,to,subspecies\nWinter Wren,Winter Wren,\nWinter Wren,Winter Wren,pacificus"
  setup = Setup {
    revisions: [(2010, wren_split), (2018, kept)],
    ranges: wren_ranges,
    sensitive: "Pacific Wren",
    adopted: busy_forum.adopted,
  }

  rows = """
    1,Ann,Winter Wren,pacificus,2015-05-05,US-CA,1,no,
    2,Ann,Winter Wren,pacificus,2021-05-05,US-CA,1,no,
    """

  stdout = """
    Members           1
    Sightings         2
    Birds counted     2
    Hidden locations  1
    Certain           2
      unchanged       1
      by subspecies   1
    Either-or         0

    """

  with_empty_disk(() => {
    expect setup.convert(rows) == CommandResult { stdout }
    expect column_of("sightings.csv", "species") == ["Pacific Wren", "Winter Wren"]
  })
}

test "an old habit ends if its split is undone, and starts at the earlier of two revisions"
    with scenarios {
  splits = """
    {wren_split}
    Herring Gull,Herring Gull,smithsonianus
    Herring Gull,Thayer's Gull,thayeri
    """

  setup = Setup {
    revisions: [
      (2010, splits),
      (2018, "from,to\nPacific Wren,Winter Wren\nHerring Gull,American Herring Gull"),
    ],
    ranges: "Winter Wren,US,all\nThayer's Gull,US-CA,all\nAmerican Herring Gull,US-NY,all",
    sensitive: "Pacific Wren\nThayer's Gull",
    adopted: busy_forum.adopted,
  }

  with_empty_disk(() => {
    result = setup.convert("""
      1,Ann,Winter Wren,pacificus,2021-05-05,US-CA,1,no,
      2,Ann,Herring Gull,thayeri,2021-01-06,US-CA,1,no,
      3,Ann,Herring Gull,,2021-01-07,US-CA,1,no,
      """)

    expect column_of("sightings.csv", "species")
      == ["Winter Wren", "Thayer's Gull", "American Herring Gull"]
    expect column_of("hidden-locations.csv", "id") == ["2"]
    expect result.exit_code == 0 and result.stdout == """
      Members              1
      Sightings            3
      Birds counted        3
      Hidden locations     1
      Certain              3
        unchanged          1
        renamed or lumped  1
        by subspecies      1
      Either-or            0

      """
  })
}

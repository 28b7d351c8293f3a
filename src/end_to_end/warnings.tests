// The warnings about names that may be misspelled or left out.
import server/scenarios { CommandResult, run_command, write_file }
import ../main { command, example_totals, with_empty_disk, with_example }
import ./harness { Setup, column_of, public_names_warning, rows_of }
import ./samples { goshawk_split, jay_renaming, jays, plain_wren_split }

test "a sensitive name that hides nothing gets a warning" with scenarios {
  with_example(() => {
    write_file("sensitive.csv", "species\nGrey Jay\n")
    expect run_command("{command} --sensitive sensitive.csv") == CommandResult {
      stdout: example_totals,
      stderr: "resight: warning: no sighting has these sensitive names, so they hide nothing: "
        + "Grey Jay\n",
    }
  })
}

test "a successor with no range gets a warning" with scenarios {
  setup = Setup { revisions: [(2023, goshawk_split)], ranges: "American Goshawk,US,all" }
  rows = """
    1,Ann,Northern Goshawk,,2009-04-18,US-NY,2,no,
    2,Ann,Northern Goshawk,,2009-04-19,,1,no,
    """

  with_empty_disk(() => {
    expect setup.convert(rows) == CommandResult {
      stdout: """
        Members               1
        Sightings             2
        Birds counted         3
        Hidden locations      0
        Certain               0
        Either-or             2
          range not supplied  1
          no region recorded  1

        """,
      stderr: "resight: warning: no range was supplied for these successors: Eurasian Goshawk\n",
    }
  })
}

test "a subspecies that no revision names decides nothing, and gets a warning" with scenarios {
  split = "from,to,subspecies\nIceland Gull,Iceland Gull,\nIceland Gull,Kumlien's Gull,kumlieni"
  setup = Setup {
    revisions: [(2025, split)],
    ranges: "Iceland Gull,GB,all\nKumlien's Gull,US,all",
    sensitive: "Kumlien's Gull",
  }

  rows = """
    1,Ann,Iceland Gull,glaucoides,2009-01-10,US-NY,1,no,
    2,Ann,Iceland Gull,kumlieni,2009-01-20,GB,1,no,
    3,Ann,Iceland Gull,,2009-01-21,GB,1,no,
    """

  with_empty_disk(() => {
    expect setup.convert(rows) == CommandResult {
      stdout: """
        Members           1
        Sightings         3
        Birds counted     3
        Hidden locations  2
        Certain           3
          by subspecies   1
          by range        2
        Either-or         0

        """,
      stderr: "resight: warning: no revision names these subspecies, so they decided no split: "
        + "glaucoides\n",
    }
  })
}

test "a record under a sensitive bird's new name is public, with a warning" with scenarios {
  renamed = Setup { revisions: [(2018, jay_renaming)], sensitive: "Gray Jay" }
  (setup, row, new_name) = each(
    (renamed, "2,Bo,Canada Jay,,2019-04-01,CA-BC,1,no,Nest", "Canada Jay"),
    (renamed, "2,Bo,canada-jay,,2019-04-01,CA-BC,0,no,Nest", "Canada Jay"),
    (
      Setup { ..jays, sensitive: "Gray Jay" },
      "2,Bo,Oregon Jay | Steller's Jay,,2024-04-01,US-OR,1,no,Camp",
      "Oregon Jay",
    ),
  )

  with_empty_disk(() => {
    result = setup.convert("1,Ann,Gray Jay,,2009-04-01,CA-BC,1,no,Nest\n{row}")
    expect result.exit_code == 0 and result.stderr == public_names_warning(new_name)
    expect rows_of("hidden-locations.csv") == ["1,CA-BC,Nest"]
  })
}

test "a record under a sensitive bird's new name needs no warning if it's hidden" with scenarios {
  (sensitive, mark) = each(("Gray Jay", "yes"), ("Gray Jay\nCanada Jay", "no"))
  with_empty_disk(() => {
    result = Setup { ..jays, sensitive }.convert(
      "1,Ann,Gray Jay,,2009,CA-BC,1,no,Nest\n2,Bo,Canada Jay,,2019,CA-BC,1,{mark},Nest"
    )
    expect result.stderr == "" and column_of("sightings.csv", "hidden") == ["yes", "yes"]
  })
}

fn unused_ranges_warning(subjects: Str) -> Text {
  "resight: warning: no revision or sighting has these names, so their ranges decide nothing: "
    + "{subjects}\n"
}

const misspelled_wrens = Setup {
  revisions: [(2010, plain_wren_split)],
  ranges: "Winter Wren,CA-BC,all\nPacific Wren,US-CA,all\nPacfic Wren,CA-BC,all",
}

test "a misspelled range is ignored, with a warning" with scenarios {
  with_empty_disk(() => {
    result = misspelled_wrens.convert("1,Ann,Winter Wren,,2008-06-20,CA-BC,1,no,Ridge")
    expect result.exit_code == 0 and result.stderr == unused_ranges_warning("Pacfic Wren")
    expect rows_of("sightings.csv")
      == ["1,Ann,Winter Wren,no,Winter Wren,,2008-06-20,1,by range,no,CA-BC,Ridge"]
  })
}

test "a range for a name that's only recorded gets no warning, and sets no spelling"
    with scenarios {
  with_empty_disk(() => {
    expect misspelled_wrens.convert("1,Ann,Dipper | pacfic-wren,,,,1,yes,").stderr == ""
    expect column_of("sightings.csv", "species") == ["Dipper | pacfic-wren"]
  })
}

test "the warning about ranges gives the first 20 names, and counts the rest" with scenarios {
  (count, rest) = each((20, ""), (21, ", and 1 more"), (27, ", and 7 more"))
  birds = List.filled_by(count, at => "Bird {at.zero_pad(2)}")
  rows = birds.reversed().map(bird => "{bird},US,all\n{bird.upper_ascii()},CA,all")
  with_empty_disk(() => {
    expect Setup { ..misspelled_wrens, ranges: rows.join("\n") }.convert("").stderr
      == unused_ranges_warning(birds[..20].join(", ") + rest)
  })
}

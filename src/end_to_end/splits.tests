// Which ranges count, and which splits they may settle.
import csv
import random
import server/scenarios { CommandResult, read_file }
import ../main { with_empty_disk }
import ../model { Forum }
import ./harness { Setup, column_of, convert_generated, failure, saved }
import ./samples { jay_renaming, wren_ranges, wren_split, wrens_and_jays }

test "a revision about other birds doesn't change which ranges count" with scenarios {
  var setup = Setup {
    revisions: [(2010, wren_split)],
    range_headings: "species,region,months,revision",
    ranges: "Pacific Wren,CA-BC,all,2010\nWinter Wren,US-NY,all,2010\nWinter Wren,CA-BC,May-Aug,",
  }

  if each(false, true) {
    setup.revisions.push((2018, each(Text("from,to"), jay_renaming)))
  }

  rows = """
    1,Ann,Winter Wren,,2008-06-01,CA-BC,1,no,
    2,Ann,Winter Wren,,2008-06-01,US-TX,1,no,
    3,Ann,Winter Wren,,2008-01-01,CA-BC,1,no,
    """

  stdout = """
    Members                1
    Sightings              3
    Birds counted          3
    Hidden locations       0
    Certain                1
      by range             1
    Either-or              2
      ranges overlap       1
      outside every range  1

    Outside every range
      Pacific Wren or Winter Wren in US-TX: 1 sighting

    """

  with_empty_disk(() => {
    expect setup.convert(rows, "--gaps") == CommandResult { stdout }
  })
}

// Runs the program, and returns each sighting's species, its reason and whether it's hidden.
fn outcomes_of(forum: Forum, out: Str) -> List<(Text, Text, Text)> {
  expect convert_generated(forum, out).exit_code == 0
  public = csv.rows(read_file("{out}/sightings.csv") else panic("it was saved"), ',')
  public[1..].map(row => (row[2], row[8], row[9]))
}

test "a revision about other birds changes no sighting, wherever it comes" (seed: u64)
    with scenarios {
  var forum = Forum.new(seed, sensitive: each(model.species)), rng = random.new(~seed)
  if each(false, true) { forum.draw_lists(edit rng) }
  var longer = copy forum
  longer.add_unrelated_revision(edit rng)
  with_empty_disk(() => {
    expect outcomes_of(longer, "longer") == outcomes_of(forum, "out")
  })
}

test "a range counts past a line that keeps its species, but not past a lump into it"
    with scenarios {
  splits = """
    {wren_split}
    Northern Goshawk,American Goshawk,
    Northern Goshawk,Eurasian Goshawk,
    """

  setup = Setup {
    revisions: [
      (2010, splits),
      (2018, "from,to\nPacific Wren,Pacific Wren\nIsland Goshawk,Eurasian Goshawk"),
    ],
    range_headings: "species,region,months,revision",
    ranges: """
      Pacific Wren,US-CA,all,2010
      Winter Wren,US-NY,all,
      American Goshawk,US,all,
      Eurasian Goshawk,GB,all,2010
      Eurasian Goshawk,US-AK,all,
      """,
  }

  rows = """
    1,Ann,Winter Wren,,2008-06-01,US-CA,1,no,
    2,Ann,Winter Wren,,2008-06-02,US-NY,1,no,
    3,Ann,Northern Goshawk,,2008-06-03,US-AK,1,no,
    """

  stdout = """
    Members           1
    Sightings         3
    Birds counted     3
    Hidden locations  0
    Certain           3
      by range        3
    Either-or         0

    """

  with_empty_disk(() => {
    expect setup.convert(rows) == CommandResult { stdout }
    expect column_of("sightings.csv", "species")
      == ["Pacific Wren", "Winter Wren", "American Goshawk"]
  })
}

test "months that a spreadsheet made into a date are refused" with scenarios {
  setup = Setup { ..wrens_and_jays, ranges: "{wren_ranges}\nWinter Wren,US-CA,3-Nov" }

  with_empty_disk(() => {
    expect setup.convert("1,Ann,Winter Wren,,2008-01-12,US-CA,1,no,") == failure(
      1,
      "ranges.csv:4: months has a span with a number and a name. A spreadsheet may have made it a date. "
        + "Use two names, such as Nov-Mar",
    )
  })
}

test "a range doesn't choose between either-or names that may be the same species" with scenarios {
  setup = Setup {
    revisions: [
      (2010, "{wren_split}\nHerring Gull,Herring Gull,\nHerring Gull,Iceland Gull,thayeri"),
    ],
    ranges: "{wren_ranges}\nHerring Gull,US,all\nIceland Gull,GL,11-3 May",
    sensitive: "Pacific Wren",
  }

  with_empty_disk(() => {
    result = setup.convert("""
      1,Ann,Herring Gull | Iceland Gull,,2008-01-12,GL,1,no,
      2,Ann,Herring Gull | Iceland Gull,thayeri,2008-01-13,GL,1,no,
      3,Ann,Herring Gull,,2008-01-14,GL,1,no,
      4,Ann,Winter Wren | Pacific Wren,,2008-06-01,US-CA,1,no,
      5,Ann,Winter Wren | House Wren,,2008-06-02,US-NY,1,no,
      """)

    expect column_of("sightings.csv", "species") == [
      "Herring Gull | Iceland Gull",
      "Iceland Gull",
      "Iceland Gull",
      "Pacific Wren | Winter Wren",
      "House Wren | Winter Wren",
    ]

    expect result.exit_code == 0 and result.stdout == """
      Members                  1
      Sightings                5
      Birds counted            5
      Hidden locations         1
      Certain                  2
        by subspecies          1
        by range               1
      Either-or                3
        recorded as either-or  3

      """
  })
}

test "a range doesn't settle either-or names that were lumped and split again" with scenarios {
  lumps = """
    from,to
    Baltimore Oriole,Northern Oriole
    Bullock's Oriole,Northern Oriole
    Myrtle Warbler,Yellow-rumped Warbler
    Audubon's Warbler,Yellow-rumped Warbler
    """

  setup = Setup {
    revisions: [
      (1973, lumps),
      (1995, "from,to\nNorthern Oriole,Baltimore Oriole\nNorthern Oriole,Bullock's Oriole"),
    ],
    ranges: "Baltimore Oriole,US-NY,all\nBullock's Oriole,US-CA,all",
  }

  rows = """
    1,Ann,Baltimore Oriole | Bullock's Oriole,,1970-06-01,US-CA,1,no,
    2,Ann,Baltimore Oriole,,1970-06-02,US-NY,1,no,
    3,Ann,Myrtle Warbler | Audubon's Warbler,,1970-06-03,US-CA,1,no,
    """

  stdout = """
    Members                  1
    Sightings                3
    Birds counted            3
    Hidden locations         0
    Certain                  2
      renamed or lumped      1
      by range               1
    Either-or                1
      recorded as either-or  1

    """

  with_empty_disk(() => { expect setup.convert(rows) == CommandResult { stdout } })
}

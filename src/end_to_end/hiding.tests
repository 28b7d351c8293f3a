// Which locations are hidden, and that nothing public shows one.
import server/scenarios { CommandResult, read_file, run_command, write_file }
import ../main { command, with_empty_disk, with_example }
import ../model { Forum }
import ./harness {
  Setup, column_of, convert_generated, failure, public_names_warning, rows_of, saved,
}
import ./samples { jay_renaming, jays, plain_wren_split, wren_ranges, wrens_and_jays }

test "a sensitive species' location stays hidden under its new name" with scenarios {
  with_example(() => {
    expect run_command("{command} --sensitive sensitive.csv").exit_code == 0
    public = read_file("out/sightings.csv") else panic("it was saved")
    expect public.contains("5,Ann,Canada Jay,no,Gray Jay,,2008-07,X,renamed or lumped,yes,,\n")
    expect read_file("out/hidden-locations.csv")
      == "id,region,site\n5,CA-BC,Manning Park\n9,US-NY-031,Nest by the old quarry\n"
  })
}

test "a sensitive species is hidden, whatever its name was typed on" with scenarios {
  typed = each(
    "Bell´s Vireo",
    "Bell‘s Vireo",
    "Bell's\u{202f}Vireo",
    "Bell's Vireo\u{200b}",
    "ʻIʻiwi",
    "Florida Scrub\u{2011}Jay",
  )

  with_empty_disk(() => {
    setup = Setup { ..jays, sensitive: "Bell's Vireo\n'I'iwi\nFlorida Scrub-Jay" }
    expect setup.convert("1,Ann,{typed},,2009,US,1,no,Nest").exit_code == 0
    expect rows_of("hidden-locations.csv") == ["1,US,Nest"]
  })
}

test "a sensitive name hides a sighting, even with something added" with scenarios {
  with_empty_disk(() => {
    result = Setup { ..wrens_and_jays, sensitive: "Gray Jay\nRuff\nBittern" }.convert("""
      1,Ann,Gray Jay?,,2008-05-01,US-OR,1,no,
      2,Ann,gray-jay (Pacific),,2008-05-01,US-OR,1,no,
      3,Ann,Blue Jay/Gray Jay,,2008-05-01,US-OR,1,no,
      4,Ann,Gray Jay or Blue Jay,,2008-05-01,US-OR,1,no,
      5,Ann,Blue Jay | Gray Jay?,,2008-05-01,US-OR,1,no,
      6,Ann,Little Bittern,,2008-05-01,US-OR,1,no,
      7,Ann,Grey Jay,,2008-05-01,US-OR,1,no,
      8,Ann,Ruffed Grouse,,2008-05-01,US-OR,1,no,
      """)

    expect column_of("hidden-locations.csv", "id") == ["1", "2", "3", "4", "5", "6"]
    expect column_of("sightings.csv", "species") == column_of("sightings.csv", "original_species")
    expect result == CommandResult {
      stdout: """
        Members                  1
        Sightings                8
        Birds counted            8
        Hidden locations         6
        Certain                  7
          unchanged              7
        Either-or                1
          recorded as either-or  1

        """,
      stderr: "resight: warning: no sighting has these sensitive names, so they hide nothing: "
        + "Ruff\n",
    }
  })
}

test "nothing is published if the sensitive names can't be read" with scenarios {
  with_example(() => {
    expect run_command("{command} --sensitive gone.csv")
      == failure(2, "gone.csv: no such file or folder")
    write_file("sensitive.csv", "")
    expect run_command("{command} --sensitive sensitive.csv")
      == failure(1, "sensitive.csv:1: these columns are missing: species")
    expect read_file("out/sightings.csv") is none
  })
}

test "a location stays hidden when a range splits it off from a sensitive name" with scenarios {
  with_empty_disk(() => {
    expect jays.convert("1,Ann,Gray Jay,,2009-04-01,US-OR,1,no,Nest tree") == CommandResult {
      stdout: """
        Members           1
        Sightings         1
        Birds counted     1
        Hidden locations  1
        Certain           1
          by range        1
        Either-or         0

        """,
    }

    expect rows_of("sightings.csv") == ["1,Ann,Oregon Jay,no,Gray Jay,,2009-04-01,1,by range,yes,,"]
    expect rows_of("hidden-locations.csv") == ["1,US-OR,Nest tree"]
  })
}

const jays_by_subspecies = """
  from,to,subspecies
  Canada Jay,Canada Jay,canadensis
  Canada Jay,Oregon Jay,obscurus
  """

test "a location stays hidden when its subspecies splits it off" with scenarios {
  with_empty_disk(() => {
    setup = Setup { ..jays, revisions: [(2018, jay_renaming), (2023, jays_by_subspecies)] }
    result = setup.convert("""
      1,Ann,Gray Jay,obscurus,2009-04-01,CA-BC,2,no,Nest tree
      2,Bo,Mallard,,2009-04-01,CA-BC,5,no,Pond
      """)

    expect result == CommandResult {
      stdout: """
        Members           2
        Sightings         2
        Birds counted     7
        Hidden locations  1
        Certain           2
          unchanged       1
          by subspecies   1
        Either-or         0

        """,
    }

    expect rows_of("hidden-locations.csv") == ["1,CA-BC,Nest tree"]
  })
}

test "a location stays hidden when a split leaves it either-or" with scenarios {
  setup = Setup {
    ..jays,
    revisions: [
      (2018, jay_renaming),
      (2023, "{jays_by_subspecies}\nCanada Jay,Rocky Mountain Jay,capitalis"),
    ],
    ranges: "{jays.ranges}\nRocky Mountain Jay,US-OR,Nov-Mar",
  }

  with_empty_disk(() => {
    expect setup.convert("1,Ann,Gray Jay,,2009-01-10,US-OR,3,no,Roost") == CommandResult {
      stdout: """
        Members           1
        Sightings         1
        Birds counted     3
        Hidden locations  1
        Certain           0
        Either-or         1
          ranges overlap  1

        """,
    }

    expect rows_of("hidden-locations.csv") == ["1,US-OR,Roost"]
    expect column_of("sightings.csv", "conversion") == ["ranges overlap"]
  })
}

const twice_split_wrens = Setup {
  revisions: [
    (2010, plain_wren_split),
    (2025, "from,to\nPacific Wren,Pacific Wren\nPacific Wren,Aleutian Wren"),
  ],
  ranges: "{wren_ranges}\nAleutian Wren,US-AK,all",
  sensitive: "Pacific Wren",
}

test "a location stays hidden when only the final ranges show its way" with scenarios {
  with_empty_disk(() => {
    result = twice_split_wrens.convert("""
      1,Ann,Winter Wren,,2008-06-01,US-AK,1,no,Cliff
      2,Ann,Winter Wren,,2008-07-01,US-CA,2,no,Creek
      """)

    expect result == CommandResult {
      stdout: """
        Members           1
        Sightings         2
        Birds counted     3
        Hidden locations  2
        Certain           2
          by range        2
        Either-or         0

        """,
    }

    expect rows_of("hidden-locations.csv") == ["1,US-AK,Cliff", "2,US-CA,Creek"]
  })
}

test "a location stays public when a range rules out the sensitive name" with scenarios {
  with_empty_disk(() => {
    expect twice_split_wrens.convert("1,Ann,Winter Wren,,2008-06-01,US-NY,1,no,Central Park")
      == CommandResult {
        stdout: """
          Members           1
          Sightings         1
          Birds counted     1
          Hidden locations  0
          Certain           1
            by range        1
          Either-or         0

          """,
        stderr: "resight: warning: no sighting has these sensitive names, so they hide nothing: "
          + "Pacific Wren\n",
      }

    expect rows_of("sightings.csv")
      == ["1,Ann,Winter Wren,no,Winter Wren,,2008-06-01,1,by range,no,US-NY,Central Park"]
  })
}

test "a subspecies that only a later split names leads to its sensitive name" with scenarios {
  later = "from,to,subspecies\nPacific Wren,Pacific Wren,\nPacific Wren,Aleutian Wren,meligerus"
  setup = Setup {
    ..twice_split_wrens,
    revisions: [(2010, plain_wren_split), (2025, later)],
    sensitive: "Aleutian Wren",
  }

  rows = """
    1,Ann,Winter Wren,meligerus,2008-06-01,US-NY,1,no,Cliff
    2,Ann,Winter Wren,,2008-06-02,US-NY,1,no,Park
    """

  stdout = """
    Members           1
    Sightings         2
    Birds counted     2
    Hidden locations  1
    Certain           2
      by subspecies   1
      by range        1
    Either-or         0

    """

  with_empty_disk(() => {
    expect setup.convert(rows) == CommandResult { stdout }
    expect rows_of("hidden-locations.csv") == ["1,US-NY,Cliff"]
  })
}

test "no range rules out a sensitive name for either-or names that may meet" with scenarios {
  moved = """
    from,to,subspecies
    Herring Gull,Herring Gull,smithsonianus
    Herring Gull,Iceland Gull,thayeri
    """

  split = "from,to\nHerring Gull,American Herring Gull\nHerring Gull,European Herring Gull"
  setup = Setup {
    revisions: [(2010, moved), (2024, split)],
    ranges: "American Herring Gull,US,all\nEuropean Herring Gull,GB,all\nIceland Gull,GL,all",
    sensitive: "European Herring Gull",
  }

  // The first one's subspecies keeps its names apart.
  rows = """
    1,Ann,Herring Gull | Iceland Gull,smithsonianus,2008-01-12,US-NY,1,no,Pier
    2,Ann,Herring Gull | Iceland Gull,,2008-01-13,US-NY,1,no,Beach
    """

  stdout = """
    Members                  1
    Sightings                2
    Birds counted            2
    Hidden locations         1
    Certain                  0
    Either-or                2
      recorded as either-or  2

    """

  with_empty_disk(() => {
    expect setup.convert(rows) == CommandResult { stdout }
    expect rows_of("hidden-locations.csv") == ["2,US-NY,Beach"]
  })
}

const gulls = Setup {
  revisions: [
    (2017, "from,to\nThayer's Gull,Iceland Gull"),
    (2025, "from,to\nIceland Gull,Iceland Gull\nIceland Gull,Kumlien's Gull"),
  ],
  ranges: "Iceland Gull,GB,all\nKumlien's Gull,US,all",
  sensitive: "Iceland Gull",
}

const gull_sightings = """
  1,Ann,Thayer's Gull,,2007-12-30,US-CA,3,no,Beach
  2,Bo,Iceland Gull,,2009-02-14,US-NY,1,no,Falls
  """

fn gull_totals(hidden: Int) -> Text {
  """
    Members           2
    Sightings         2
    Birds counted     4
    Hidden locations  {hidden}
    Certain           2
      by range        2
    Either-or         0

    """
}

test "a location stays hidden after a lump into a sensitive species and a split" with scenarios {
  with_empty_disk(() => {
    expect gulls.convert(gull_sightings) == CommandResult { stdout: gull_totals(2) }
    expect rows_of("hidden-locations.csv") == ["1,US-CA,Beach", "2,US-NY,Falls"]
  })
}

test "a location stays public when a sensitive species is lumped into its own" with scenarios {
  with_empty_disk(() => {
    expect Setup { ..gulls, sensitive: "Thayer's Gull" }.convert(gull_sightings)
      == CommandResult { stdout: gull_totals(1), stderr: public_names_warning("Iceland Gull") }
    expect rows_of("hidden-locations.csv") == ["1,US-CA,Beach"]
  })
}

test "a skipped lump hides nothing, though its sensitive name still gets the warning"
    with scenarios {
  lump = """
    from,to,new_subspecies
    Baltimore Oriole,Northern Oriole,galbula
    Bullock's Oriole,Northern Oriole,bullockii
    """

  split = """
    from,to,subspecies
    Northern Oriole,Baltimore Oriole,galbula
    Northern Oriole,Bullock's Oriole,bullockii
    """

  orioles = Setup {
    revisions: [(1973, lump), (1995, split)],
    ranges: "Baltimore Oriole,US-NY,all\nBullock's Oriole,US-CA,all",
    sensitive: "Northern Oriole",
    adopted: "1973,1973-04-01\n1995,1995-07-01",
  }

  with_empty_disk(() => {
    rows = """
      1,Ann,Baltimore Oriole,,1980-05-01,US-CA,1,no,
      2,Ann,Baltimore Oriole,,2000-05-01,US-CA,1,no,
      3,Ann,Northern Oriole,,1980-05-01,US-CA,1,no,
      4,Ann,Northern Oriole,,2000-05-01,US-NY,1,no,
      """

    result = orioles.convert(rows)
    expect result.exit_code == 0 and result.stdout == """
      Members           1
      Sightings         4
      Birds counted     4
      Hidden locations  3
      Certain           4
        unchanged       1
        by subspecies   1
        by range        2
      Either-or         0

      """

    expect result.stderr == public_names_warning("Baltimore Oriole")
    expect column_of("sightings.csv", "hidden") == ["yes", "no", "yes", "yes"]
  })
}

// This doesn't ask the model. It leaves out subspecies and either-or records, since there a later
// revision can show that the bird never had the name.
fn check_stays_hidden(seed: u64, sensitive_name: Str) {
  var forum = Forum.new(seed, sensitive_name)
  forum.forget_subspecies()
  with_empty_disk(() => {
    var hidden_ids = Set<Text>()
    for at, so_far in forum.history() {
      expect convert_generated(so_far, "out{at}").exit_code == 0
      public = read_file("out{at}/sightings.csv") else panic("it was saved")
      for line in public.lines()[1..] {
        cells = line.split(',').list()
        (id, either_or, hidden) = (cells[0], cells[3], cells[9])
        if hidden_ids.has(id) { expect line.ends_with(",yes,,") }
        if hidden == "yes" and either_or == "no" { _ = hidden_ids.add(id) }
      }
    }
  })
}

test "no later revision publishes a place that was hidden" (seed: u64) with scenarios {
  check_stays_hidden(seed, each(model.species))
}

// In this forum, the first revision splits E into A and the sensitive D. By that revision's own
// ranges, sighting 0 is certainly a D. But a range for A under the second revision counts after the
// first too, so the bird was never certain, and it ends as a public A.
test "no place that was hidden is published when a later range counts on an earlier list"
    with scenarios {
  check_stays_hidden(318, "D")
}

// Returns all that a run shows outside the private file, for a sighting in the given county.
fn shown_for(row: Str, county: Str, out: Str, options: Str) -> (CommandResult, List<Text?>) {
  header = "id,member,species,subspecies,date,region,count,hidden,site"
  write_file("sightings.csv", "{header}\n{row.replace("#", county)}")
  result =
    run_command(command.replace("--out out", "--sensitive sensitive.csv --out {out} {options}"))
  files: List<Text> = ["sightings.csv", "members.csv", "members/ann.txt"]
  (result, files.map(name => read_file("{out}/{name}")))
}

// No range tells the two counties apart, so they settle a split in the same way.
test "nothing public tells two hidden places apart, not even a refusal" with scenarios {
  (exit_code, row) = each(
    (0, "1,Ann,Winter Wren,,2009,US-NY-#,1,yes,Nest #"),
    (0, "1,Ann,Winter Wren,unlisted,2009,CA-BC-#,1,yes,Nest #"),
    (0, "1,Ann,Winter Wren,,2009,MX-#,1,yes,Nest #"),
    (0, "1,Ann,Northern Goshawk,,2009,US-NY-#,1,no,Nest #"),
    (0, "1,Ann,Northern Goshawk,,2009,MX-#,1,no,Nest #"),
    (0, "1,Ann,Winter Wren,,2009,MX-#,1,yes,Nest #\n2,Ann,Winter Wren,,2009,MX-031,1,no,Park"),
    (0, "1,Ann,Canada Jay,,2009,CA-BC-#,1,yes,Nest #\n2,Ann,Canada Jay,,2009,CA,1,no,Park"),
    (1, "1,Ann,Winter Wren,,2009,US--#,1,yes,Nest #"),
    (1, "1,Ann,Winter Wren,,2009,US-NY-#,1,yes,Nest,#"),
    (1, "1,Ann,Winter Wren,,2009,US-NY-#,1,yes,\"Nest #"),
    (1, "1,Ann,Winter Wren,,US-NY-#,2009,1,yes,Nest #"),
    (1, "1,Ann,Winter Wren,,2009,1,US-NY-#,yes,Nest #"),
    (1, "1,Ann,Winter Wren,,2009,US-NY-#,1,Nest #,yes"),
    (1, "1,,Winter Wren,,2009,US-NY-#,1,yes,Nest #"),
    (1, "1,Ann,Mallard,,,,,,\n1,Ann,Winter Wren,,2009,US-NY-#,1,yes,Nest #"),
  )

  options = each("", "--gaps")
  with_example(() => {
    shown = shown_for(row, "031", "here", options)
    expect shown.0.exit_code == exit_code
    expect shown.1.all(file => (file is none) == (exit_code != 0))
    expect shown == shown_for(row, "Saint Lawrence", "there", options)
  })
}

// These tests run the real main on a simulated machine. Those here try the command as a whole, and
// those in end_to_end/ each try one subject.
import csv
import random
import server/scenarios {
  CommandResult, check_all_or_nothing, check_concurrent, read_file, run_command, write_file,
}
import ./model { Forum }
import ./end_to_end/harness { Setup, column_of, convert_generated, failure, rows_of, saved }
import ./end_to_end/birds { jay_renaming, scrub_jay_split, wren_ranges, wren_split, wrens_and_jays }

const example = embed "../example/"

pub const command =
  "--sightings sightings.csv --ranges ranges.csv --out out 2010.csv 2018.csv 2023.csv"

pub const example_totals = """
  Members               3
  Sightings            10
  Birds counted        27
  Hidden locations      1
  Certain               8
    unchanged           2
    renamed or lumped   2
    by subspecies       1
    by range            3
  Either-or             2
    ranges overlap      2

  """

// Runs the scene on a machine that has the files in example/.
pub fn with_example(scene: fn()) { scenarios.run(main, autostart: false, files: example, scene) }

pub fn with_empty_disk(scene: fn()) { scenarios.run(main, autostart: false, scene) }

test "the example's sightings are converted" with scenarios {
  with_example(() => {
    expect run_command(command) == CommandResult { stdout: example_totals }
    expect read_file("out/sightings.csv") == """
      id,member,species,either_or,original_species,subspecies,date,count,conversion,hidden,region,site
      1,Ann,Pacific Wren,no,Winter Wren,,2008-01-12,2,by range,no,CA-BC,Stanley Park
      2,Ann,Eurasian Wren,no,Winter Wren,,2009-05-03,1,by range,no,GB-ENG,Minsmere
      3,Ann,Iceland Gull,no,Thayer's Gull,,2007-12-30,3,renamed or lumped,no,US-CA,Half Moon Bay
      4,Ann,Iceland Gull,no,Iceland Gull,,2009-02-14,1,unchanged,no,US-NY,Niagara Falls
      5,Ann,Canada Jay,no,Gray Jay,,2008-07,X,renamed or lumped,no,CA-BC,Manning Park
      6,Ann,California Scrub-Jay | Woodhouse's Scrub-Jay,yes,Western Scrub-Jay,,2006-09-09,4,ranges overlap,no,US-NV,Pine Nut Mountains
      7,Bo,Pacific Wren | Winter Wren,yes,Winter Wren,,2008-06-20,1,ranges overlap,no,CA-BC,Tumbler Ridge
      8,Bo,Woodhouse's Scrub-Jay,no,Western Scrub-Jay,woodhouseii,2009-11-01,1,by subspecies,no,US-CA,Death Valley
      9,Bo,American Goshawk,no,Northern Goshawk,,2009-04-18,2,by range,yes,,
      10,Cy,Mallard,no,Mallard,,2009-03-01,12,unchanged,no,GB-ENG,Hyde Park

      """

    expect read_file("out/hidden-locations.csv")
      == "id,region,site\n9,US-NY-031,Nest by the old quarry\n"
  })
}

test "each member is told how their life list changes" with scenarios {
  with_example(() => {
    expect run_command(command).exit_code == 0
    expect read_file("out/members.csv") == """
      member,before,after,gained,lost,no_longer_certain,renamed,report
      Ann,5,4,2,2,1,1,members/ann.txt
      Bo,3,2,2,2,1,0,members/bo.txt
      Cy,1,1,0,0,0,0,members/cy.txt

      """

    expect read_file("out/members/ann.txt") == """
      Life list of Ann
      5 species before the revisions, 4 after.

      Gained
        Eurasian Wren, from Winter Wren
        Pacific Wren, from Winter Wren

      Lost
        Thayer's Gull, now Iceland Gull
        Winter Wren, now Eurasian Wren; Pacific Wren

      No longer certain
        Western Scrub-Jay, now California Scrub-Jay or Woodhouse's Scrub-Jay

      Under a new name
        Gray Jay, now Canada Jay

      Either-or records, which don't count
        California Scrub-Jay or Woodhouse's Scrub-Jay (ranges overlap): sighting 6

      """
  })
}

test "a mistake in an input is reported by its line, and nothing is written" with scenarios {
  with_example(() => {
    expect run_command("{command} 2023.csv") == failure(
      1,
      "2023.csv:2: an earlier revision took Northern Goshawk off the list. Are they in order?\n"
        + "resight: 2023.csv:3: an earlier revision took Northern Goshawk off the list. "
        + "Are they in order?",
    )

    expect run_command("{command} 2024.csv") == failure(2, "2024.csv: no such file or folder")
    write_file("ranges.csv", "species,region,months\n" + "Wren,GB,\n".repeat(23))
    lines = run_command(command).stderr.lines().map(line => Text(line))
    expect lines.size == 21 and lines[20] == "resight: ranges.csv: and 3 more"
    expect read_file("out/sightings.csv") is none
  })
}

test "a wrong command line is refused, and nothing is written" with scenarios {
  with_example(() => {
    wrong = each("{command} --sensitiv sensitive.csv", Text(command.cut_text(" 2010.csv").0))
    expect run_command(wrong).exit_code == 2 and read_file("out/sightings.csv") is none
  })
}

test "an option that's given twice is refused, so that no file is left out" with scenarios {
  with_example(() => {
    again =
      each("--sensitive owls.csv", "--sightings sightings.csv", "--ranges ranges.csv", "--out out")

    write_file("owls.csv", "species\nSpotted Owl\n")
    expect run_command("{command} --sensitive sensitive.csv {again}")
      == failure(2, "{again.cut(' ').0} was given twice (see --help)")
    expect read_file("out/sightings.csv") is none
  })
}

test "a folder that has something in it is left alone" with scenarios {
  with_example(() => {
    write_file("out/sightings.csv", "precious")
    expect run_command(command) == failure(3, "out already exists. Name a new or empty folder")
    expect read_file("out/sightings.csv") == "precious"
  })
}

test "whatever fails, all of the results are there or none" with scenarios {
  with_example(() => check_all_or_nothing(command))
}

test "two runs into one folder act as if one ran after the other" with scenarios {
  with_example(() => check_concurrent(command, command.replace(" 2023.csv", ""), busy: ["busy"]))
}

// Returns the list that a member has after doing what their report says.
fn follow_report(before: [Text], report: Str) -> List<Text> {
  var removed = List<Text>(), added = List<Text>()
  for section in report.split_text("\n\n") {
    lines = section.lines()
    for line in lines[1..] {
      subject = line.trim().cut(',').0
      match lines[0] {
        "Gained" => added.push(subject)
        "Lost" | "No longer certain" => removed.push(subject)
        "Under a new name" => {
          removed.push(subject)
          added.push(line.last_bytes(1))
        }
        else => {}
      }
    }
  }

  expect removed.all(name => before.has(name))
  (before.filter(name => not removed.has(name)) + added).sorted()
}

fn check_against_model(forum: Forum) {
  with_empty_disk(() => {
    result = convert_generated(forum)
    expect result.exit_code == 0
    expect rows_of("sightings.csv") == forum.converted()
    expect saved("hidden-locations.csv") == forum.hidden_locations()
    expect result.stdout.lines().map(line => line.words().list().join(" ")) == forum.totals()
    expect result.stderr == forum.warnings()
    expect rows_of("members.csv") == forum.members().map(member => forum.life_list(member).row())
    for member in forum.members() {
      list = forum.life_list(member)
      report = saved("members/{member}.txt")
      expect report == list.report()
      expect follow_report(list.before(), report) == list.after() and not report.contains("site")
    }
  })
}

test "the results match a plain model's" (seed: u64) with scenarios {
  check_against_model(Forum.new(seed, sensitive: each(model.species)))
}

test "the results match a plain model's when records use different lists" (seed: u64)
    with scenarios {
  var forum = Forum.new(seed, sensitive: each(model.species)), rng = random.new(~seed)
  forum.draw_lists(edit rng)
  check_against_model(forum)
}

test "the results match a plain model's when members add to the names" (seed: u64) with scenarios {
  var forum = Forum.new(seed, sensitive: each(model.species)), rng = random.new(~seed)
  forum.annotate(edit rng)
  check_against_model(forum)
}

test "no choice of hyphens or spaces changes a species or what's hidden" (seed: u64)
    with scenarios {
  var plain = Forum.new(seed, sensitive: each(model.species)), rng = random.new(seed)
  if each(false, true) { plain.draw_lists(edit rng) }
  var varied = copy plain
  varied.vary_hyphens(edit rng)
  with_empty_disk(() => {
    expect convert_generated(varied).exit_code == 0
    expect saved("hidden-locations.csv") == plain.hidden_locations()
    expect rows_of("members.csv") == plain.members().map(member => plain.life_list(member).row())

    // A name's first letter is the model's name for it.
    initials = column_of("sightings.csv", "species")
      .map(cell => cell.split_text(" | ").map(name => Text(name[..1])).join(" | "))
    expect initials == csv.rows(plain.converted().join("\n"), ',').map(row => row[2])

    recorded = csv.rows(read_file("s") else panic("it was written"), ',')
    expect column_of("sightings.csv", "original_species") == recorded[1..].map(row => row[2])
    expect column_of("sightings.csv", "subspecies") == recorded[1..].map(row => row[3])
  })
}

// Runs the program, and returns each sighting's species, its reason and whether it's hidden.
fn outcomes_of(forum: Forum, out: Str) -> List<(Text, Text, Text)> {
  expect convert_generated(forum, out).exit_code == 0
  public = csv.rows(read_file("{out}/sightings.csv") else panic("it was saved"), ',')
  public[1..].map(row => (row[2], row[8], row[9]))
}

test "a revision about other birds changes no sighting, wherever it comes" (seed: u64)
    with scenarios {
  var forum = Forum.new(seed, sensitive: each(model.species)), rng = random.new(~seed)
  if each(false, true) { forum.draw_lists(edit rng) }
  var longer = copy forum
  longer.add_unrelated_revision(edit rng)
  with_empty_disk(() => {
    expect outcomes_of(longer, "longer") == outcomes_of(forum, "out")
  })
}

// The text is what a member might type where the forum doesn't check it.
data FreeText { id: Text, member: Text, subspecies: Text, site: Text, notes: Text, is_hidden: Bool }

fn FreeText.cell(self, row: Int, heading: Str) -> Text {
  match heading {
    "id" => " {row}:{@id}"
    "member" => "m{@member}"
    "species" | "original_species" => " gray  JAY"
    "subspecies" => @subspecies
    "date" => "9999-12 "
    "count" => "00{row}"
    "hidden" => if @is_hidden { "yes" } else { "no" }
    "Region" => "us - Ca-{row}"
    "site" => @site
    "" => @notes
    else => panic("the test has no such column")
  }
}

fn quoted_line(cells: [Text]) -> Text {
  cells.map(cell => "\"{cell.replace("\"", "\"\"")}\"").join(",") + "\r\n"
}

test "any cells, in any order of columns, come out as they went in" (
  records: List<FreeText>,
  seed: u64,
) with scenarios {
  var rng = random.new(seed)
  var headings: List<Text> = [
    "id", "member", "species", "subspecies", "date", "count", "hidden", "Region", "site", "",
  ]

  rng.shuffle(edit headings)
  located = headings.filter(heading => heading is "Region" | "site" | "")
  var input = quoted_line(headings), private: List<List<Text>> = [[Text("id")] + located]
  for row, record in records {
    input.add(quoted_line(headings.map(heading => record.cell(row, heading))))
    if rng.below(3) == 0 { input.add("\n,,,,,,,,,\n") }
    if record.is_hidden {
      private.push(private[0].map(heading => record.cell(row, heading)))
    }
  }

  with_example(() => {
    write_file("sightings.csv", input)
    expect run_command(command).exit_code == 0
    expect csv.rows(saved("hidden-locations.csv"), ',') == private
    public = csv.rows(saved("sightings.csv"), ',')
    expect public.size == 1 + records.size and public[0][10..] == located
    for row, record in records {
      expect public[row + 1] == public[0].map(heading => match heading {
        "species" => Text("Canada Jay")
        "either_or" => "no"
        "conversion" => "renamed or lumped"
        else => if record.is_hidden and located.has(heading) {
          ""
        } else {
          record.cell(row, heading)
        }
      })
    }
  })
}

test "a damaged input is converted or refused, and never crashes the program" (
  which: u8,
  position: u16,
  new_byte: u8?,
) with scenarios {
  (name, whole) = example[which % example.size]
  var damaged = copy whole
  at = position % damaged.size
  if new_byte is some(byte) { damaged[at] = byte } else { damaged.truncate(at) }
  with_example(() => {
    write_file(name, damaged)
    result = run_command("{command} --sensitive sensitive.csv")
    if damaged.utf8() is none {
      expect result.exit_code == 2
    } else if read_file("out/sightings.csv") is none {
      expect result.exit_code == 1 and result.stderr.starts_with("resight: ")
    } else {
      expect result.exit_code == 0
    }
  })
}

const scrub_jays = Setup {
  revisions: [(2016, scrub_jay_split)],
  ranges: "California Scrub-Jay,US-CA,all\nWoodhouse's Scrub-Jay,US-NV,all",
  sensitive: "Florida Scrub-Jay",
}

test "a record with a space for a hyphen is hidden and split like any other" with scenarios {
  with_empty_disk(() => {
    result = scrub_jays.convert("""
      1,Ann,Florida Scrub-Jay,,2009-04-01,US-FL,1,no,Nest
      2,Ann,Florida Scrub Jay,,2009-04-02,US-FL,2,no,Nest
      3,Ann,Western Scrub Jay,,2009-06-01,US-CA,1,no,Yard
      """)

    expect result.exit_code == 0 and result.stderr == ""
    expect rows_of("sightings.csv") == [
      "1,Ann,Florida Scrub-Jay,no,Florida Scrub-Jay,,2009-04-01,1,unchanged,yes,,",
      "2,Ann,Florida Scrub-Jay,no,Florida Scrub Jay,,2009-04-02,2,unchanged,yes,,",
      "3,Ann,California Scrub-Jay,no,Western Scrub Jay,,2009-06-01,1,by range,no,US-CA,Yard",
    ]
  })
}

test "a hyphen is a space in any file's species, but in no region, id or member" with scenarios {
  setup = Setup {
    ..scrub_jays,
    ranges: "California Scrub Jay,US-CA,all\nWoodhouse's Scrub – Jay,US-NV,Nov-Mar",
    sensitive: "Woodhouse's Scrub Jay",
  }

  with_empty_disk(() => {
    result = setup.convert("""
      1-a,Mary-Ann,Western Scrub-Jay,,2009-06-01,US-CA-085,1,no,Yard
      1 a,Mary Ann,Western Scrub-Jay,,2009-01-05,US-NV,1,no,Pines
      2,Mary Ann,Western Scrub-Jay,,2009-06-01,US CA,1,no,Park
      """)

    expect result.exit_code == 0 and result.stderr == ""
    expect column_of("sightings.csv", "conversion")
      == ["by range", "by range", "outside every range"]
    expect rows_of("hidden-locations.csv") == ["1 a,US-NV,Pines", "2,US CA,Park"]
    expect column_of("members.csv", "member") == ["Mary-Ann", "Mary Ann"]
  })
}

test "a revision that changes only a hyphen sets the spelling" with scenarios {
  herons = Setup {
    revisions: [(2023, "from,to\nBlack-crowned Night-Heron,Black-crowned Night Heron")],
  }

  with_empty_disk(() => {
    result = herons.convert("""
      1,Ann,Black-crowned Night-Heron,,2009-06-01,US-NY,2,no,Marsh
      2,Bo,Black crowned Night Heron,,2009-06-01,US-NY,1,no,Marsh
      """)

    expect result.exit_code == 0 and result.stderr == ""
    expect column_of("sightings.csv", "species")
      == ["Black-crowned Night Heron", "Black-crowned Night Heron"]
    expect column_of("sightings.csv", "conversion") == ["unchanged", "unchanged"]
    expect saved("members/ann.txt").ends_with("Your list is the same.\n")
  })
}

test "a hyphen is a space in a subspecies too" with scenarios {
  split = """
    from,to,subspecies
    Dark-eyed Junco,Slate-colored Junco,slate-colored
    Dark-eyed Junco,Oregon Junco,oregon
    """

  juncos = Setup {
    revisions: [(2025, split)],
    ranges: "Slate-colored Junco,US-NY,all\nOregon Junco,US-CA,all",
  }

  with_empty_disk(() => {
    result = juncos.convert("""
      1,Ann,Dark-eyed Junco,Slate colored,2009-01-05,US-CA,1,no,Feeder
      2,Ann,Dark-eyed Junco,-,2009-01-05,US-CA,6,no,Feeder
      """)

    expect result.exit_code == 0 and result.stderr == ""
    expect column_of("sightings.csv", "species") == ["Slate-colored Junco", "Oregon Junco"]
    expect column_of("sightings.csv", "conversion") == ["by subspecies", "by range"]
    expect column_of("sightings.csv", "subspecies") == ["Slate colored", "-"]
  })
}

test "a species of only hyphens is refused as empty" with scenarios {
  (setup, recorded, message) = each(
    (scrub_jays, "--", "sightings.csv:2: species is empty"),
    (scrub_jays, "Wren | -", "sightings.csv:2: species needs a name on each side of a |"),
    (
      Setup { ..scrub_jays, revisions: [(2016, scrub_jay_split), (2018, "from,to\nWren,–")] },
      "Wren",
      "2018.csv:2: to is empty",
    ),
    (Setup { ..scrub_jays, ranges: "- -,US,all" }, "Wren", "ranges.csv:2: species is empty"),
    (Setup { ..scrub_jays, sensitive: "-" }, "Wren", "sensitive.csv:2: species is empty"),
  )

  with_empty_disk(() => {
    expect setup.convert("1,Ann,{recorded},,2009-06-01,US-CA,1,no,Yard") == failure(1, message)
  })
}

test "a revision about other birds doesn't change which ranges count" with scenarios {
  var setup = Setup {
    revisions: [(2010, wren_split)],
    range_headings: "species,region,months,revision",
    ranges: "Pacific Wren,CA-BC,all,2010\nWinter Wren,US-NY,all,2010\nWinter Wren,CA-BC,May-Aug,",
  }

  if each(false, true) {
    setup.revisions.push((2018, each(Text("from,to"), jay_renaming)))
  }

  rows = """
    1,Ann,Winter Wren,,2008-06-01,CA-BC,1,no,
    2,Ann,Winter Wren,,2008-06-01,US-TX,1,no,
    3,Ann,Winter Wren,,2008-01-01,CA-BC,1,no,
    """

  stdout = """
    Members                1
    Sightings              3
    Birds counted          3
    Hidden locations       0
    Certain                1
      by range             1
    Either-or              2
      ranges overlap       1
      outside every range  1

    Outside every range
      Pacific Wren or Winter Wren in US-TX: 1 sighting

    """

  with_empty_disk(() => {
    expect setup.convert(rows, "--gaps") == CommandResult { stdout }
  })
}

test "a range counts past a line that keeps its species, but not past a lump into it"
    with scenarios {
  splits = """
    {wren_split}
    Northern Goshawk,American Goshawk,
    Northern Goshawk,Eurasian Goshawk,
    """

  setup = Setup {
    revisions: [
      (2010, splits),
      (2018, "from,to\nPacific Wren,Pacific Wren\nIsland Goshawk,Eurasian Goshawk"),
    ],
    range_headings: "species,region,months,revision",
    ranges: """
      Pacific Wren,US-CA,all,2010
      Winter Wren,US-NY,all,
      American Goshawk,US,all,
      Eurasian Goshawk,GB,all,2010
      Eurasian Goshawk,US-AK,all,
      """,
  }

  rows = """
    1,Ann,Winter Wren,,2008-06-01,US-CA,1,no,
    2,Ann,Winter Wren,,2008-06-02,US-NY,1,no,
    3,Ann,Northern Goshawk,,2008-06-03,US-AK,1,no,
    """

  stdout = """
    Members           1
    Sightings         3
    Birds counted     3
    Hidden locations  0
    Certain           3
      by range        3
    Either-or         0

    """

  with_empty_disk(() => {
    expect setup.convert(rows) == CommandResult { stdout }
    expect column_of("sightings.csv", "species")
      == ["Pacific Wren", "Winter Wren", "American Goshawk"]
  })
}

test "months that a spreadsheet made into a date are refused" with scenarios {
  setup = Setup { ..wrens_and_jays, ranges: "{wren_ranges}\nWinter Wren,US-CA,3-Nov" }

  with_empty_disk(() => {
    expect setup.convert("1,Ann,Winter Wren,,2008-01-12,US-CA,1,no,") == failure(
      1,
      "ranges.csv:4: months has a span with a number and a name. A spreadsheet may have made it a date. "
        + "Use two names, such as Nov-Mar",
    )
  })
}

test "a range doesn't choose between either-or names that may be the same species" with scenarios {
  setup = Setup {
    revisions: [
      (2010, "{wren_split}\nHerring Gull,Herring Gull,\nHerring Gull,Iceland Gull,thayeri"),
    ],
    ranges: "{wren_ranges}\nHerring Gull,US,all\nIceland Gull,GL,11-3 May",
    sensitive: "Pacific Wren",
  }

  with_empty_disk(() => {
    result = setup.convert("""
      1,Ann,Herring Gull | Iceland Gull,,2008-01-12,GL,1,no,
      2,Ann,Herring Gull | Iceland Gull,thayeri,2008-01-13,GL,1,no,
      3,Ann,Herring Gull,,2008-01-14,GL,1,no,
      4,Ann,Winter Wren | Pacific Wren,,2008-06-01,US-CA,1,no,
      5,Ann,Winter Wren | House Wren,,2008-06-02,US-NY,1,no,
      """)

    expect column_of("sightings.csv", "species") == [
      "Herring Gull | Iceland Gull",
      "Iceland Gull",
      "Iceland Gull",
      "Pacific Wren | Winter Wren",
      "House Wren | Winter Wren",
    ]

    expect result.exit_code == 0 and result.stdout == """
      Members                  1
      Sightings                5
      Birds counted            5
      Hidden locations         1
      Certain                  2
        by subspecies          1
        by range               1
      Either-or                3
        recorded as either-or  3

      """
  })
}

test "a range doesn't settle either-or names that were lumped and split again" with scenarios {
  lumps = """
    from,to
    Baltimore Oriole,Northern Oriole
    Bullock's Oriole,Northern Oriole
    Myrtle Warbler,Yellow-rumped Warbler
    Audubon's Warbler,Yellow-rumped Warbler
    """

  setup = Setup {
    revisions: [
      (1973, lumps),
      (1995, "from,to\nNorthern Oriole,Baltimore Oriole\nNorthern Oriole,Bullock's Oriole"),
    ],
    ranges: "Baltimore Oriole,US-NY,all\nBullock's Oriole,US-CA,all",
  }

  rows = """
    1,Ann,Baltimore Oriole | Bullock's Oriole,,1970-06-01,US-CA,1,no,
    2,Ann,Baltimore Oriole,,1970-06-02,US-NY,1,no,
    3,Ann,Myrtle Warbler | Audubon's Warbler,,1970-06-03,US-CA,1,no,
    """

  stdout = """
    Members                  1
    Sightings                3
    Birds counted            3
    Hidden locations         0
    Certain                  2
      renamed or lumped      1
      by range               1
    Either-or                1
      recorded as either-or  1

    """

  with_empty_disk(() => { expect setup.convert(rows) == CommandResult { stdout } })
}

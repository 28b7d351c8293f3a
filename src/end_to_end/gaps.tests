// The list that --gaps prints.
import random
import server/scenarios { CommandResult, read_file, run_command }
import ../main { command, with_empty_disk, with_example }
import ../model { Forum }
import ./harness { Setup, convert_generated, failure, saved }
import ./samples { goshawk_split, jay_renaming, jays, wren_split }

const patchy_ranges = Setup {
  revisions: [(2010, wren_split), (2023, goshawk_split)],
  ranges: """
    Pacific Wren,US-CA,all
    Pacific Wren,CA-BC,all
    Winter Wren,CA-BC,5-8
    Winter Wren,US-NY,all
    Winter Wren,US-FL,Nov-Mar
    American Goshawk,US,all
    Eurasian Goshawk,GB,all
    """,
  extra_columns: [],
}

test "--gaps lists where sightings are outside every range, after the totals" with scenarios {
  rows = """
    1,Ann,Northern Goshawk,,2009-04-18,MX-SON,9,no
    2,Ann,Winter Wren,,2008-01-12,US-TX,2,no
    3,Bo,winter wren,,2009-12,us - tx,X,no
    4,Cy,Winter Wren,,2007-02-03,US-TX,0,no
    5,Bo,Winter Wren,,2008-06-20,US-CA,1,no
    """

  totals = """
    Members                 3
    Sightings               5
    Birds counted          12
    Hidden locations        0
    Certain                 1
      by range              1
    Either-or               4
      outside every range   4

    """

  list = """

    Outside every range
      Pacific Wren or Winter Wren in US-TX: 3 sightings
      American Goshawk or Eurasian Goshawk in MX-SON: 1 sighting

    """

  (options, stdout) = each(("--gaps", totals + list), ("", Text(totals)))
  with_empty_disk(() => {
    expect patchy_ranges.convert(rows, options) == CommandResult { stdout }
  })
}

test "gaps that tie go by their species, and then their region" with scenarios {
  rows = """
    1,Ann,Winter Wren,,2008-01-12,US-TX-201,1,no
    2,Ann,Winter Wren,,2008-01-13,US-TX,1,no
    3,Ann,Winter Wren,,2008-07-01,us-fl,1,no
    4,Ann,Winter Wren,,2008-01-01,US-FL,1,no
    5,Ann,Winter Wren,,2008-03-01,JP,1,no
    6,Ann,Northern Goshawk,,2008-04-01,MX,1,no
    7,Ann,Northern Goshawk,,2008-03-01,JP,1,no
    """

  stdout = """
    Members                1
    Sightings              7
    Birds counted          7
    Hidden locations       0
    Certain                1
      by range             1
    Either-or              6
      outside every range  6

    Outside every range
      American Goshawk or Eurasian Goshawk in JP: 1 sighting
      American Goshawk or Eurasian Goshawk in MX: 1 sighting
      Pacific Wren or Winter Wren in JP: 1 sighting
      Pacific Wren or Winter Wren in US-FL: 1 sighting
      Pacific Wren or Winter Wren in US-TX: 1 sighting
      Pacific Wren or Winter Wren in US-TX-201: 1 sighting

    """

  with_empty_disk(() => {
    expect patchy_ranges.convert(rows, "--gaps") == CommandResult { stdout }
  })
}

test "sightings share a gap whatever their recorded name, and 10 comes before 2" with scenarios {
  rows = """
    1,Ann,Goshawk,,1979-05-01,MX,1,no
    2,Bo,Northern Goshawk,,2009-05-01,MX,1,no
    3,Bo,Winter Wren,,2008-01-01,US-TX,1,no
    4,Bo,Winter Wren,,2008-01-02,US-TX,1,no
    5,Bo,Winter Wren,,2008-01-03,US-TX,1,no
    6,Bo,Winter Wren,,2008-01-04,US-TX,1,no
    7,Bo,Winter Wren,,2008-01-05,US-TX,1,no
    8,Bo,Winter Wren,,2008-01-06,US-TX,1,no
    9,Bo,Winter Wren,,2008-01-07,US-TX,1,no
    10,Bo,Winter Wren,,2008-01-08,US-TX,1,no
    11,Bo,Winter Wren,,2008-01-09,US-TX,1,no
    12,Bo,Winter Wren,,2008-01-10,US-TX,1,no
    """

  stdout = """
    Members                 2
    Sightings              12
    Birds counted          12
    Hidden locations        0
    Certain                 0
    Either-or              12
      outside every range  12

    Outside every range
      Pacific Wren or Winter Wren in US-TX: 10 sightings
      American Goshawk or Eurasian Goshawk in MX: 2 sightings

    """

  with_empty_disk(() => {
    var setup = patchy_ranges
    setup.revisions.insert(0, (1982, "from,to\nGoshawk,Northern Goshawk"))
    expect setup.convert(rows, "--gaps") == CommandResult { stdout }
  })
}

test "with no sighting outside every range, --gaps prints only the totals" with scenarios {
  rows = """
    1,Ann,Winter Wren,,2008-06-12,CA-BC,1,no
    2,Ann,Winter Wren,,2008-06-13,,1,no
    3,Ann,Winter Wren | Mallard,,2008-06-14,US-TX,1,no
    4,Ann,Winter Wren,pacificus,2008-06-15,US-TX,1,no
    5,Ann,Mallard,,2008-06-16,US-TX,1,no
    """

  stdout = """
    Members                  1
    Sightings                5
    Birds counted            5
    Hidden locations         0
    Certain                  2
      unchanged              1
      by subspecies          1
    Either-or                3
      ranges overlap         1
      no region recorded     1
      recorded as either-or  1

    """

  with_empty_disk(() => {
    expect patchy_ranges.convert(rows, "--gaps") == CommandResult { stdout }
  })
}

test "a sighting whose list is unknown is no gap" with scenarios {
  rows = """
    1,Ann,Winter Wren,,2009-01-12,US-TX,1,no
    2,Ann,Winter Wren,,2010,US-TX,1,no
    3,Ann,Winter Wren,,2021-01-12,US-TX,1,no
    4,Bo,Northern Goshawk,,2009-01-12,MX,1,no
    5,Bo,Northern Goshawk,,2024-01-12,MX,1,no
    """

  stdout = """
    Members                2
    Sightings              5
    Birds counted          5
    Hidden locations       0
    Certain                1
      unchanged            1
    Either-or              4
      outside every range  3
      list unknown         1

    Outside every range
      American Goshawk or Eurasian Goshawk in MX: 2 sightings
      Pacific Wren or Winter Wren in US-TX: 1 sighting

    """

  with_empty_disk(() => {
    setup = Setup { ..patchy_ranges, adopted: "2010,2010-08-01\n2023,2023-11-01" }
    expect setup.convert(rows, "--gaps") == CommandResult { stdout }
  })
}

test "hidden sightings are counted among the gaps, but not by their region" with scenarios {
  // The wrens are hidden by their marks, and the goshawk by its old name.
  secret = each("US-TX", "US-TX-201", "AR", "ZW")
  other_secret = each("JP", "ZW")
  rows = """
    1,Ann,Winter Wren,,2008,{secret},1,yes
    2,Ann,Winter Wren,,2008,US-TX,1,no
    3,Bo,Winter Wren,,2008,{other_secret},1,yes
    4,Bo,Northern Goshawk,,2008,MX-{secret},1,no
    """

  with_empty_disk(() => {
    result = Setup { ..patchy_ranges, sensitive: "Northern Goshawk" }.convert(rows, "--gaps")
    expect result.exit_code == 0 and result.stderr == "" and result.stdout == """
      Members                2
      Sightings              4
      Birds counted          4
      Hidden locations       3
      Certain                0
      Either-or              4
        outside every range  4

      Outside every range
        Pacific Wren or Winter Wren in a hidden location: 2 sightings
        American Goshawk or Eurasian Goshawk in a hidden location: 1 sighting
        Pacific Wren or Winter Wren in US-TX: 1 sighting

      """
  })
}

test "a species can't break its line among the gaps, as in a report" with scenarios {
  split = "from,to\nCanada Jay,Canada Jay\nCanada Jay,\"Oregon\nJay\""
  setup = Setup { ..jays, revisions: [(2018, jay_renaming), (2023, split)] }

  with_empty_disk(() => {
    species = "Canada Jay or Oregon\u{fffd}Jay"
    result = setup.convert("1,Ann,Gray Jay,,2009,MX,1,no,", "--gaps")
    expect result.stdout.ends_with("\n  {species} in a hidden location: 1 sighting\n")
    expect saved("members/ann.txt").ends_with("\n  {species} (outside every range): sighting 1\n")
  })
}

test "--gaps takes no value, and is refused if it's given twice" with scenarios {
  with_example(() => {
    expect run_command("{command} --gaps=no")
      == failure(2, "--gaps doesn't take a value (see --help)")
    expect run_command("{command} --gaps --gaps")
      == failure(2, "--gaps was given twice (see --help)")
    expect read_file("out/sightings.csv") is none
  })
}

// Adds up the numbers that follow `label`, on the lines that have it.
fn sum_after(label: Str, printed: Str) -> Int {
  printed.lines().sum(line => {
    rest = line.cut_text(label).1 else return 0
    rest.trim().cut(' ').0.to_int() else panic("a number follows {label}")
  })
}

test "--gaps adds a plain model's list, which adds up, and changes nothing else" (seed: u64)
    with scenarios {
  var forum = Forum.new(seed, sensitive: "A"), rng = random.new(~seed)
  if each(false, true) { forum.draw_lists(edit rng) }
  if each(false, true) { forum.shrink_ranges() }
  with_empty_disk(() => {
    plain = convert_generated(forum)
    with_gaps = convert_generated(forum, "with_gaps", "--gaps")
    expect with_gaps == CommandResult { ..plain, stdout: plain.stdout + forum.gaps() }

    tables: List<Text> = ["sightings.csv", "hidden-locations.csv", "members.csv"]
    for name in tables + forum.members().map(member => "members/{member}.txt") {
      expect read_file("with_gaps/{name}") == saved(name)
    }

    expect sum_after(": ", with_gaps.stdout) == sum_after("outside every range", plain.stdout)
  })
}

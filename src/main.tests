// These tests run the real main on a simulated machine. Those here try the command as a whole, and
// those in end_to_end/ each try one subject.
import csv
import random
import server/scenarios {
  CommandResult, check_all_or_nothing, check_concurrent, read_file, run_command, write_file,
}
import ./end_to_end/harness { Setup, failure, saved }
import ./end_to_end/samples { jay_renaming }

const example = embed "../example/"

pub const command =
  "--sightings sightings.csv --ranges ranges.csv --out out 2010.csv 2018.csv 2023.csv"

pub const example_totals = """
  Members               3
  Sightings            10
  Birds counted        27
  Hidden locations      1
  Certain               8
    unchanged           2
    renamed or lumped   2
    by subspecies       1
    by range            3
  Either-or             2
    ranges overlap      2

  """

// Runs the scene on a machine that has the files in example/.
pub fn with_example(scene: fn()) { scenarios.run(main, autostart: false, files: example, scene) }

pub fn with_empty_disk(scene: fn()) { scenarios.run(main, autostart: false, scene) }

test "the example's sightings are converted" with scenarios {
  with_example(() => {
    expect run_command(command) == CommandResult { stdout: example_totals }
    expect read_file("out/sightings.csv") == """
      id,member,species,either_or,original_species,subspecies,date,count,conversion,hidden,region,site
      1,Ann,Pacific Wren,no,Winter Wren,,2008-01-12,2,by range,no,CA-BC,Stanley Park
      2,Ann,Eurasian Wren,no,Winter Wren,,2009-05-03,1,by range,no,GB-ENG,Minsmere
      3,Ann,Iceland Gull,no,Thayer's Gull,,2007-12-30,3,renamed or lumped,no,US-CA,Half Moon Bay
      4,Ann,Iceland Gull,no,Iceland Gull,,2009-02-14,1,unchanged,no,US-NY,Niagara Falls
      5,Ann,Canada Jay,no,Gray Jay,,2008-07,X,renamed or lumped,no,CA-BC,Manning Park
      6,Ann,California Scrub-Jay | Woodhouse's Scrub-Jay,yes,Western Scrub-Jay,,2006-09-09,4,ranges overlap,no,US-NV,Pine Nut Mountains
      7,Bo,Pacific Wren | Winter Wren,yes,Winter Wren,,2008-06-20,1,ranges overlap,no,CA-BC,Tumbler Ridge
      8,Bo,Woodhouse's Scrub-Jay,no,Western Scrub-Jay,woodhouseii,2009-11-01,1,by subspecies,no,US-CA,Death Valley
      9,Bo,American Goshawk,no,Northern Goshawk,,2009-04-18,2,by range,yes,,
      10,Cy,Mallard,no,Mallard,,2009-03-01,12,unchanged,no,GB-ENG,Hyde Park

      """

    expect read_file("out/hidden-locations.csv")
      == "id,region,site\n9,US-NY-031,Nest by the old quarry\n"
  })
}

test "each member is told how their life list changes" with scenarios {
  with_example(() => {
    expect run_command(command).exit_code == 0
    expect read_file("out/members.csv") == """
      member,before,after,gained,lost,no_longer_certain,renamed,report
      Ann,5,4,2,2,1,1,members/ann.txt
      Bo,3,2,2,2,1,0,members/bo.txt
      Cy,1,1,0,0,0,0,members/cy.txt

      """

    expect read_file("out/members/ann.txt") == """
      Life list of Ann
      5 species before the revisions, 4 after.

      Gained
        Eurasian Wren, from Winter Wren
        Pacific Wren, from Winter Wren

      Lost
        Thayer's Gull, now Iceland Gull
        Winter Wren, now Eurasian Wren; Pacific Wren

      No longer certain
        Western Scrub-Jay, now California Scrub-Jay or Woodhouse's Scrub-Jay

      Under a new name
        Gray Jay, now Canada Jay

      Either-or records, which don't count
        California Scrub-Jay or Woodhouse's Scrub-Jay (ranges overlap): sighting 6

      """
  })
}

test "a mistake in an input is reported by its line, and nothing is written" with scenarios {
  with_example(() => {
    expect run_command("{command} 2023.csv") == failure(
      1,
      "2023.csv:2: an earlier revision took Northern Goshawk off the list. Are they in order?\n"
        + "resight: 2023.csv:3: an earlier revision took Northern Goshawk off the list. "
        + "Are they in order?",
    )

    expect run_command("{command} 2024.csv") == failure(2, "2024.csv: no such file or folder")
    write_file("ranges.csv", "species,region,months\n" + "Wren,GB,\n".repeat(23))
    lines = run_command(command).stderr.lines().map(line => Text(line))
    expect lines.size == 21 and lines[20] == "resight: ranges.csv: and 3 more"
    expect read_file("out/sightings.csv") is none
  })
}

test "revisions in the wrong order are refused, and nothing is written" with scenarios {
  setup = Setup {
    revisions: [(2018, jay_renaming), (2010, "from,to\nGray Jay,Gray Jay\nGray Jay,Oregon Jay")],
    ranges: "Oregon Jay,US-OR,all",
  }

  message = "an earlier revision took Gray Jay off the list. Are they in order?"
  with_empty_disk(() => {
    expect setup.convert("1,Ann,Gray Jay,,2008-05-01,US-OR,1,no,")
      == failure(1, "2010.csv:2: {message}\nresight: 2010.csv:3: {message}")
    expect read_file("out/sightings.csv") is none
  })
}

test "a wrong command line is refused, and nothing is written" with scenarios {
  with_example(() => {
    wrong = each("{command} --sensitiv sensitive.csv", Text(command.cut_text(" 2010.csv").0))
    expect run_command(wrong).exit_code == 2 and read_file("out/sightings.csv") is none
  })
}

test "an option that's given twice is refused, so that no file is left out" with scenarios {
  with_example(() => {
    again =
      each("--sensitive owls.csv", "--sightings sightings.csv", "--ranges ranges.csv", "--out out")

    write_file("owls.csv", "species\nSpotted Owl\n")
    expect run_command("{command} --sensitive sensitive.csv {again}")
      == failure(2, "{again.cut(' ').0} was given twice (see --help)")
    expect read_file("out/sightings.csv") is none
  })
}

test "a folder that has something in it is left alone" with scenarios {
  name = each("sightings.csv", "notes.txt")
  with_example(() => {
    write_file("out/{name}", "precious")
    expect run_command(command) == failure(3, "out already exists. Name a new or empty folder")
    expect saved(name) == "precious" and read_file("out/members.csv") is none
  })
}

test "whatever fails, all of the results are there or none" with scenarios {
  with_example(() => check_all_or_nothing(command))
}

test "two runs into one folder act as if one ran after the other" with scenarios {
  with_example(() => check_concurrent(command, command.replace(" 2023.csv", ""), busy: ["busy"]))
}

// The text is what a member might type where the forum doesn't check it.
data FreeText { id: Text, member: Text, subspecies: Text, site: Text, notes: Text, is_hidden: Bool }

fn FreeText.cell(self, row: Int, heading: Str) -> Text {
  match heading {
    "id" => " {row}:{@id}"
    "member" => "m{@member}"
    "species" | "original_species" => " gray  JAY"
    "subspecies" => @subspecies
    "date" => "9999-12 "
    "count" => "00{row}"
    "hidden" => if @is_hidden { "yes" } else { "no" }
    "Region" => "us - Ca-{row}"
    "site" => @site
    "" => @notes
    else => panic("the test has no such column")
  }
}

fn quoted_line(cells: [Text]) -> Text {
  cells.map(cell => "\"{cell.replace("\"", "\"\"")}\"").join(",") + "\r\n"
}

test "any cells, in any order of columns, come out as they went in" (
  records: List<FreeText>,
  seed: u64,
) with scenarios {
  var rng = random.new(seed)
  var headings: List<Text> = [
    "id", "member", "species", "subspecies", "date", "count", "hidden", "Region", "site", "",
  ]

  rng.shuffle(edit headings)
  located = headings.filter(heading => heading is "Region" | "site" | "")
  var input = quoted_line(headings), private: List<List<Text>> = [[Text("id")] + located]
  for row, record in records {
    input.add(quoted_line(headings.map(heading => record.cell(row, heading))))
    if rng.below(3) == 0 { input.add("\n,,,,,,,,,\n") }
    if record.is_hidden {
      private.push(private[0].map(heading => record.cell(row, heading)))
    }
  }

  with_example(() => {
    write_file("sightings.csv", input)
    expect run_command(command).exit_code == 0
    expect csv.rows(saved("hidden-locations.csv"), ',') == private
    public = csv.rows(saved("sightings.csv"), ',')
    expect public.size == 1 + records.size and public[0][10..] == located
    for row, record in records {
      expect public[row + 1] == public[0].map(heading => match heading {
        "species" => Text("Canada Jay")
        "either_or" => "no"
        "conversion" => "renamed or lumped"
        else => if record.is_hidden and located.has(heading) {
          ""
        } else {
          record.cell(row, heading)
        }
      })
    }
  })
}

test "a damaged input is converted or refused, and never crashes the program" (
  which: u8,
  position: u16,
  new_byte: u8?,
) with scenarios {
  (name, whole) = example[which % example.size]
  var damaged = copy whole
  at = position % damaged.size
  if new_byte is some(byte) { damaged[at] = byte } else { damaged.truncate(at) }
  with_example(() => {
    write_file(name, damaged)
    result = run_command("{command} --sensitive sensitive.csv")
    if damaged.utf8() is none {
      expect result.exit_code == 2
    } else if read_file("out/sightings.csv") is none {
      expect result.exit_code == 1 and result.stderr.starts_with("resight: ")
    } else {
      expect result.exit_code == 0
    }
  })
}

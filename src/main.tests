// These tests run the real main on a simulated machine, which has the files in example/.
import server/scenarios {
  CommandResult, check_all_or_nothing, check_concurrent, read_file, run_command, write_file,
}
import ./model { Forum }

const example = embed "../example/"
const command = "--sightings sightings.csv --ranges ranges.csv --out out 2010.csv 2018.csv 2023.csv"

const example_totals = """
  Members               3
  Sightings            10
  Birds counted        27
  Hidden locations      1
  Certain               8
    unchanged           2
    renamed or lumped   2
    by subspecies       1
    by range            3
  Either-or             2
    ranges overlap      2

  """

fn with_example(scene: fn()) { scenarios.run(main, autostart: false, files: example, scene) }

fn failure(exit_code: Int, message: Str) -> CommandResult {
  CommandResult { exit_code, stderr: "resight: {message}\n" }
}

test "the example's sightings are converted" with scenarios {
  with_example(() => {
    expect run_command(command) == CommandResult { stdout: example_totals }
    expect read_file("out/sightings.csv") == """
      id,member,species,either_or,original_species,subspecies,date,count,conversion,hidden,region,site
      1,Ann,Pacific Wren,no,Winter Wren,,2008-01-12,2,by range,no,CA-BC,Stanley Park
      2,Ann,Eurasian Wren,no,Winter Wren,,2009-05-03,1,by range,no,GB-ENG,Minsmere
      3,Ann,Iceland Gull,no,Thayer's Gull,,2007-12-30,3,renamed or lumped,no,US-CA,Half Moon Bay
      4,Ann,Iceland Gull,no,Iceland Gull,,2009-02-14,1,unchanged,no,US-NY,Niagara Falls
      5,Ann,Canada Jay,no,Gray Jay,,2008-07,X,renamed or lumped,no,CA-BC,Manning Park
      6,Ann,California Scrub-Jay | Woodhouse's Scrub-Jay,yes,Western Scrub-Jay,,2006-09-09,4,ranges overlap,no,US-NV,Pine Nut Mountains
      7,Bo,Pacific Wren | Winter Wren,yes,Winter Wren,,2008-06-20,1,ranges overlap,no,CA-BC,Tumbler Ridge
      8,Bo,Woodhouse's Scrub-Jay,no,Western Scrub-Jay,woodhouseii,2009-11-01,1,by subspecies,no,US-CA,Death Valley
      9,Bo,American Goshawk,no,Northern Goshawk,,2009-04-18,2,by range,yes,,
      10,Cy,Mallard,no,Mallard,,2009-03-01,12,unchanged,no,GB-ENG,Hyde Park

      """

    expect read_file("out/hidden-locations.csv")
      == "id,region,site\n9,US-NY-031,Nest by the old quarry\n"
  })
}

test "each member is told how their life list changes" with scenarios {
  with_example(() => {
    expect run_command(command).exit_code == 0
    expect read_file("out/members.csv") == """
      member,before,after,gained,lost,no_longer_certain,renamed,report
      Ann,5,4,2,2,1,1,members/ann.txt
      Bo,3,2,2,2,1,0,members/bo.txt
      Cy,1,1,0,0,0,0,members/cy.txt

      """

    expect read_file("out/members/ann.txt") == """
      Life list of Ann
      5 species before the revisions, 4 after.

      Gained
        Eurasian Wren, from Winter Wren
        Pacific Wren, from Winter Wren

      Lost
        Thayer's Gull, now Iceland Gull
        Winter Wren, now Eurasian Wren; Pacific Wren

      No longer certain
        Western Scrub-Jay, now California Scrub-Jay or Woodhouse's Scrub-Jay

      Under a new name
        Gray Jay, now Canada Jay

      Either-or records, which don't count
        California Scrub-Jay or Woodhouse's Scrub-Jay (ranges overlap): sighting 6

      """
  })
}

test "a sensitive species' location stays hidden under its new name" with scenarios {
  with_example(() => {
    expect run_command("{command} --sensitive sensitive.csv").exit_code == 0
    public = read_file("out/sightings.csv") else panic("it was saved")
    expect public.contains("5,Ann,Canada Jay,no,Gray Jay,,2008-07,X,renamed or lumped,yes,,\n")
    expect read_file("out/hidden-locations.csv")
      == "id,region,site\n5,CA-BC,Manning Park\n9,US-NY-031,Nest by the old quarry\n"
  })
}

test "a sensitive name that hides nothing gets a warning" with scenarios {
  with_example(() => {
    write_file("sensitive.csv", "species\nGrey Jay\n")
    expect run_command("{command} --sensitive sensitive.csv") == CommandResult {
      stdout: example_totals,
      stderr: "resight: warning: no sighting has these sensitive names, so they hide nothing: "
        + "Grey Jay\n",
    }
  })
}

test "a mistake in an input is reported by its line, and nothing is written" with scenarios {
  with_example(() => {
    expect run_command("{command} 2023.csv") == failure(
      1,
      "2023.csv:2: an earlier revision took Northern Goshawk off the list. Are they in order?\n"
        + "resight: 2023.csv:3: an earlier revision took Northern Goshawk off the list. "
        + "Are they in order?",
    )

    expect run_command("{command} 2024.csv") == failure(2, "2024.csv: no such file or folder")
    write_file("ranges.csv", "species,region,months\n" + "Wren,GB,\n".repeat(23))
    lines = run_command(command).stderr.lines().map(line => Text(line))
    expect lines.size == 21 and lines[20] == "resight: ranges.csv: and 3 more"
    expect read_file("out/sightings.csv") is none
  })
}

test "a folder that has something in it is left alone" with scenarios {
  with_example(() => {
    write_file("out/sightings.csv", "precious")
    expect run_command(command) == failure(3, "out already exists. Name a new or empty folder")
    expect read_file("out/sightings.csv") == "precious"
  })
}

test "whatever fails, all of the results are there or none" with scenarios {
  with_example(() => check_all_or_nothing(command))
}

test "two runs into one folder act as if one ran after the other" with scenarios {
  with_example(() => check_concurrent(command, command.replace(" 2023.csv", ""), busy: ["busy"]))
}

fn saved(name: Str) -> Text { read_file("out/{name}") else panic("{name} wasn't saved") }

// Returns the list that a member has after doing what their report says.
fn follow_report(before: [Text], report: Str) -> List<Text> {
  var removed = List<Text>(), added = List<Text>()
  for section in report.split_text("\n\n") {
    lines = section.lines()
    for line in lines[1..] {
      subject = line.trim().cut(',').0
      match lines[0] {
        "Gained" => added.push(subject)
        "Lost" | "No longer certain" => removed.push(subject)
        "Under a new name" => {
          removed.push(subject)
          added.push(line.last_bytes(1))
        }
        else => {}
      }
    }
  }

  expect removed.all(name => before.has(name))
  (before.filter(name => not removed.has(name)) + added).sorted()
}

test "the results match a plain model's" (seed: u64) with scenarios {
  forum = Forum.new(seed)
  scenarios.run(main, autostart: false, () => {
    for (name, text) in forum.files() { write_file(name, text) }
    expect run_command(forum.arguments()).exit_code == 0
    rows = saved("sightings.csv").lines()[1..].map(line => {
      cells = line.split(',').list()
      [0, 2, 4, 7, 9, 10, 11].map(at => cells[at]).join(",")
    })

    expect rows == forum.converted()
    expect saved("hidden-locations.csv") == forum.hidden_locations()
    for member in forum.members() {
      (before, after) = forum.life_lists(member)
      report = saved("members/{member}.txt")
      expect follow_report(before, report) == after and not report.contains("site")
    }
  })
}

test "a damaged input is converted or refused, and never crashes the program" (
  which: u8,
  position: u16,
  new_byte: u8?,
) with scenarios {
  (name, whole) = example[which % example.size]
  var damaged = copy whole
  at = position % damaged.size
  if new_byte is some(byte) { damaged[at] = byte } else { damaged.truncate(at) }
  with_example(() => {
    write_file(name, damaged)
    result = run_command("{command} --sensitive sensitive.csv")
    if damaged.utf8() is none {
      expect result.exit_code == 2
    } else if read_file("out/sightings.csv") is none {
      expect result.exit_code == 1 and result.stderr.starts_with("resight: ")
    } else {
      expect result.exit_code == 0
    }
  })
}

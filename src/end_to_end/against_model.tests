// Compares all that a run saves and says with the plain model, on generated forums.
import random
import server/scenarios
import ../main { with_empty_disk }
import ../model { Forum }
import ./harness { convert_generated, rows_of, saved }

// Returns the list that a member has after doing what their report says.
fn follow_report(before: [Text], report: Str) -> List<Text> {
  var removed = List<Text>(), added = List<Text>()
  for section in report.split_text("\n\n") {
    lines = section.lines()
    for line in lines[1..] {
      subject = line.trim().cut(',').0
      match lines[0] {
        "Gained" => added.push(subject)
        "Lost" | "No longer certain" => removed.push(subject)
        "Under a new name" => {
          removed.push(subject)
          added.push(line.last_bytes(1))
        }
        else => {}
      }
    }
  }

  expect removed.all(name => before.has(name))
  (before.filter(name => not removed.has(name)) + added).sorted()
}

fn check_against_model(forum: Forum) {
  with_empty_disk(() => {
    result = convert_generated(forum)
    expect result.exit_code == 0
    expect rows_of("sightings.csv") == forum.converted()
    expect saved("hidden-locations.csv") == forum.hidden_locations()
    expect result.stdout.lines().map(line => line.words().list().join(" ")) == forum.totals()
    expect result.stderr == forum.warnings()
    expect rows_of("members.csv") == forum.members().map(member => forum.life_list(member).row())
    for member in forum.members() {
      list = forum.life_list(member)
      report = saved("members/{member}.txt")
      expect report == list.report()
      expect follow_report(list.before(), report) == list.after() and not report.contains("site")
    }
  })
}

test "the results match a plain model's" (seed: u64) with scenarios {
  check_against_model(Forum.new(seed, sensitive: each(model.species)))
}

test "the results match a plain model's when records use different lists" (seed: u64)
    with scenarios {
  var forum = Forum.new(seed, sensitive: each(model.species)), rng = random.new(~seed)
  forum.draw_lists(edit rng)
  check_against_model(forum)
}

test "the results match a plain model's when members add to the names" (seed: u64) with scenarios {
  var forum = Forum.new(seed, sensitive: each(model.species)), rng = random.new(~seed)
  forum.annotate(edit rng)
  check_against_model(forum)
}

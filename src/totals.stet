// The totals that a run prints.
import unicode
import ./conversion { Converted }
import ./reasons { Reason }

pub fn text(all: [Converted], member_count: Int) -> Text {
  // Each count fits in an Int, but their sum may not.
  var birds: i128 = 0
  for converted in all {
    if converted.sighting.birds is some(count) { birds += count }
  }

  var rows: List<List<Text>> = [
    ["Members", "{member_count}"],
    ["Sightings", "{all.size}"],
    ["Birds counted", "{birds}"],
    ["Hidden locations", "{all.count(converted => converted.is_hidden)}"],
  ]

  rows.append(tally("Certain", all, is_certain: true))
  rows.append(tally("Either-or", all, is_certain: false))
  unicode.format_table(rows, [:left, :right])
}

fn tally(title: Str, all: [Converted], is_certain: Bool) -> List<List<Text>> {
  reasons = all.filter_map(converted => {
    if (converted.verdict.species.size == 1) == is_certain {
      converted.verdict.reason
    } else {
      none
    }
  })

  var rows: List<List<Text>> = [[title, "{reasons.size}"]]
  for reason in Reason.all {
    count = reasons.count(each => each == reason)
    if count > 0 { rows.push(["  {reason.label}", "{count}"]) }
  }

  rows
}

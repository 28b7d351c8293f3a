// Where the ranges fall short. The list is for posting on the forum, so it has no hidden location.
import printf
import unicode
import ./chain { Candidates }
import ./conversion { Converted }
import ./names { Spellings }
import ./places { Region }

// As much as anyone may be told of where a bird was.
type Whereabouts = public(Region) | hidden

// Sightings share a line if they have the same gap.
data Gap { species: Candidates, whereabouts: Whereabouts }

// The texts are as they're printed.
data Line { species: Text, region: Text, sightings: Int }

fn gap_of(converted: Converted) -> Gap? {
  if converted.verdict.reason is not :out_of_range { return none }
  species = converted.verdict.species
  if converted.is_hidden { return Gap { species, whereabouts: :hidden } }
  region = converted.sighting.place.region else panic("only a region can be outside a range")
  Gap { species, whereabouts: :public(region) }
}

fn tally(gaps: [Gap]) -> Map<Gap, Int> {
  var counts = Map<Gap, Int>()
  for gap in gaps { counts.increment(gap) }
  counts
}

fn Gap.line(self, sightings: Int, spellings: Spellings) -> Line {
  Line {
    species: printf.replace_control_chars(spellings.join(@species, " or ")),
    region: match @whereabouts {
      :public(region) => printf.replace_control_chars(unicode.upper(region))
      :hidden => "a hidden location"  // No region is printed in lower case.
    },
    sightings,
  }
}

fn lines_of(all: [Converted], spellings: Spellings) -> List<Line> {
  tally(all.filter_map(gap_of))
    .map((gap, sightings) => gap.line(sightings, spellings))
    .sorted_by(line => (-line.sightings, line.species[..], line.region[..]))
}

// Returns what's printed after the totals.
pub fn list(all: [Converted], spellings: Spellings) -> Text {
  lines = lines_of(all, spellings)
  if lines.is_empty() { return "" }
  var text = "\nOutside every range\n"
  for line in lines {
    noun = if line.sightings == 1 { "sighting" } else { "sightings" }
    text.add("  {line.species} in {line.region}: {line.sightings} {noun}\n")
  }

  text
}

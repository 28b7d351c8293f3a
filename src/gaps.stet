// Where the ranges fall short. The list is for posting on the forum, so it has no hidden location.
import printf
import unicode
import ./conversion { Converted }
import ./names { Candidates, Spellings }
import ./places { Region }

// As much as anyone may be told of where a bird was.
type Whereabouts = public(Region) | hidden

// Sightings share a line if they have the same gap.
data Gap { species: Candidates, whereabouts: Whereabouts }

// One line of the list. Its texts are as they're printed.
data PrintedGap { species: Text, region: Text, sightings: Int }

fn gap_of(converted: Converted) -> Gap? {
  if converted.verdict.reason is not :out_of_range { return none }
  species = converted.verdict.species
  if converted.is_hidden { return Gap { species, whereabouts: :hidden } }
  region = converted.sighting.place.region else panic("only a region can be outside a range")
  Gap { species, whereabouts: :public(region) }
}

spec fn Gap.covers(self, converted: Converted) -> Bool {
  converted.verdict.reason is :out_of_range
    and converted.verdict.species == @species
    and match @whereabouts {
      :public(region) => not converted.is_hidden and converted.sighting.place.region == region
      :hidden => converted.is_hidden
    }
}

fn tally(all: [Converted]) -> Map<Gap, Int> {
  // Each gap counts just its own sightings, and together they count each one once.
  claim every gap: Gap {
    (result.get(gap) else 0) == all.count(converted => gap.covers(converted))
  }

  claim every _, sightings in result { sightings > 0 }
  claim result.values().sum() == all.count(converted => converted.verdict.reason is :out_of_range)

  var counts = Map<Gap, Int>()
  for converted in all {
    if gap_of(converted) is some(gap) { counts.increment(gap) }
  }

  counts
}

fn Gap.printed(self, sightings: Int, spellings: Spellings) -> PrintedGap {
  PrintedGap {
    species: printf.replace_control_chars(spellings.join(@species, " or ")),
    region: match @whereabouts {
      :public(region) => printf.replace_control_chars(unicode.upper(region))
      :hidden => "a hidden location"  // No region is printed in lower case.
    },
    sightings,
  }
}

fn lines_of(all: [Converted], spellings: Spellings) -> List<PrintedGap> {
  claim result.sum(line => line.sightings)
    == all.count(converted => converted.verdict.reason is :out_of_range)
  claim every at in 1..result.size { result[at - 1].sightings >= result[at].sightings }

  // A line only names a region where a public sighting was.
  claim every line in result {
    line.region == "a hidden location" or any converted in all {
      not converted.is_hidden
        and converted.sighting.place.region is some(region)
        and line.region == printf.replace_control_chars(unicode.upper(region))
    }
  }

  tally(all)
    .map((gap, sightings) => gap.printed(sightings, spellings))
    .sorted_by(line => (-line.sightings, line.species[..], line.region[..]))
}

// Returns what's printed after the totals.
pub fn list(all: [Converted], spellings: Spellings) -> Text {
  lines = lines_of(all, spellings)
  if lines.is_empty() { return "" }
  var text = "\nOutside every range\n"
  for line in lines {
    noun = if line.sightings == 1 { "sighting" } else { "sightings" }
    text.add("  {line.species} in {line.region}: {line.sightings} {noun}\n")
  }

  text
}

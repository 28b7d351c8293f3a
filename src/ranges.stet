// Where and when each species occurs, and which successors that rules out.
import ./names { Name, Spellings }
import ./places { Months, Place, Region }
import ./revisions
import ./sheet { BadRow }

// `throughout` has the regions that were listed. `somewhere` also has the regions that those are
// in, so that a lookup takes no longer for a range of thousands of counties.
type Range { throughout: Map<Region, Months> = Map(), somewhere: Map<Region, Months> = Map() }

fn Range.add(edit self, region: Str, months: Months) {
  @throughout.get_or_insert(region, 0) |= months
  for wider in places.with_parents(region) { @somewhere.get_or_insert(wider, 0) |= months }
}

fn Range.months_in(self, region: Str) -> Months {
  var months = @somewhere.get(region) else 0
  for wider in places.with_parents(region) { months |= @throughout.get(wider) else 0 }
  months
}

// The ranges of the species on one version of the list.
pub type Ranges { by_species: Map<Name, Range> = Map() }

pub fn Ranges.new() -> Ranges { Ranges {} }

pub type Fit = inside | outside | unknown

pub fn Ranges.fit(self, species: Name, place: Place) -> Fit {
  claim (result is :unknown) == (place.region is none or not @by_species.has(species))

  range = @by_species.get(species) else return :unknown
  region = place.region else return :unknown
  if (range.months_in(region) & place.months) != 0 { :inside } else { :outside }
}

// Drops the candidates that are out of range, but only if another is known to be in range.
// Otherwise the bird may be a vagrant of any of them.
pub fn Ranges.narrow(self, candidates: [Name], place: Place) -> List<Name> {
  claim result.is_empty() == candidates.is_empty()
  claim every name in result { candidates.has(name) }
  claim every name in candidates {
    result.has(name)
      == (@fit(name, place) is not :outside
        or every other in candidates { @fit(other, place) is not :inside })
  }

  if not candidates.any(name => @fit(name, place) is :inside) { return copy candidates }
  candidates.filter(name => @fit(name, place) is not :outside)
}

// The species list as one revision leaves it.
pub data Version { revision_file: Text, retired: Set<Name> }

// Returns the ranges for each version. A row that names no revision describes the last.
pub fn parse(text: Str, versions: [Version], edit spellings: Spellings) -> List<Ranges> {
  require versions.size > 0

  sheet.refuse_other_columns(text, ["species", "region", "months", "revision"])
  files = versions.map(version => version.revision_file)
  var by_version = List.filled(versions.size, Ranges.new())
  sheet.each_row(text, ["species", "region", "months"], row => {
    written = revisions.one_species(row, "species")
    species = spellings.learn(written)
    region = places.parse_region(row.filled("region"))
    months = places.parse_season(row.filled("months"))
    label = row.get("revision")
    at = if label.is_empty() { versions.size - 1 } else { revisions.find(files, label) }
    if versions[at].retired.has(species) {
      file = versions[at].revision_file
      fail BadRow {
        message: "{written} is off the list by {file}. Under revision, name one that has it",
      }
    }

    by_version[at].by_species.get_or_insert(species, Range {}).add(region, months)
  })

  by_version
}

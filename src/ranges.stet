// Where and when each species occurs, and which successors that rules out.
import ./names { Name, Spellings }
import ./places { Months, Place, Region }
import ./revisions
import ./sheet { BadRow }

// `throughout` has the regions that were listed. `somewhere` also has the regions that those are
// in, so that a lookup takes no longer for a range of thousands of counties.
type Range { throughout: Map<Region, Months> = Map(), somewhere: Map<Region, Months> = Map() }

fn Range.add(edit self, region: Str, months: Months) {
  @throughout.get_or_insert(region, 0) |= months
  for wider in places.with_parents(region) { @somewhere.get_or_insert(wider, 0) |= months }
}

fn Range.months_in(self, region: Str) -> Months {
  var months = @somewhere.get(region) else 0
  for wider in places.with_parents(region) { months |= @throughout.get(wider) else 0 }
  months
}

// The ranges of the species on one version of the list.
pub type Ranges { by_species: Map<Name, Range> = Map() }

pub fn Ranges.new() -> Ranges { Ranges {} }

pub type Fit = inside | outside | unknown

pub fn Ranges.fit(self, species: Name, place: Place) -> Fit {
  claim (result is :unknown) == (place.region is none or not @by_species.has(species))

  range = @by_species.get(species) else return :unknown
  region = place.region else return :unknown
  if (range.months_in(region) & place.months) != 0 { :inside } else { :outside }
}

// Drops the candidates that are out of range, but only if another is known to be in range.
// Otherwise the bird may be a vagrant of any of them.
pub fn Ranges.narrow(self, candidates: [Name], place: Place) -> List<Name> {
  claim result.is_empty() == candidates.is_empty()
  claim every name in result { candidates.has(name) }
  claim every name in candidates {
    result.has(name)
      == (@fit(name, place) is not :outside
        or every other in candidates { @fit(other, place) is not :inside })
  }

  if not candidates.any(name => @fit(name, place) is :inside) { return copy candidates }
  candidates.filter(name => @fit(name, place) is not :outside)
}

// The species list as one revision leaves it.
pub data Version { revision_file: Text, retired: Set<Name> }

// The ranges file calls a revision by its file, with or without the folder and the extension.
fn Version.is_called(self, label: Str) -> Bool {
  file_name = @revision_file.split('/').last() else @revision_file
  label == @revision_file or label == file_name or label == file_name.cut_last('.').0
}

fn find_version(versions: [Version], label: Str) -> Int {
  if label.is_empty() { return versions.size - 1 }
  at = versions.find_where(version => version.is_called(label))
    else fail BadRow { message: "no revision's file is called {label}" }
  if versions.count(version => version.is_called(label)) > 1 {
    fail BadRow { message: "several revisions are called {label}. Give the folder too" }
  }

  at
}

// Returns the ranges for each version. A row that names no revision describes the last.
pub fn parse(text: Str, versions: [Version], edit spellings: Spellings) -> List<Ranges> {
  require versions.size > 0

  sheet.refuse_other_columns(text, ["species", "region", "months", "revision"])
  var by_version = List.filled(versions.size, Ranges.new())
  sheet.each_row(text, ["species", "region", "months"], row => {
    written = revisions.one_species(row, "species")
    species = spellings.learn(written)
    region = places.parse_region(row.filled("region"))
    months = places.parse_season(row.filled("months"))
    at = find_version(versions, row.get("revision"))
    if versions[at].retired.has(species) {
      file = versions[at].revision_file
      fail BadRow {
        message: "{written} is off the list by {file}. Under revision, name one that has it",
      }
    }

    by_version[at].by_species.get_or_insert(species, Range {}).add(region, months)
  })

  by_version
}

// Where and when each species occurs, and which successors that rules out.
import ./names { Name, Spellings }
import ./places { Months, Place, Region }
import ./sheet { BadRow }
import ./versions { Version }

// What the ranges need to know of a revision. `retired` has the names that are off the list after
// it, and `changed` has the species that it changes.
pub data RevisionSummary { file: Text, retired: Set<Name>, changed: Set<Name> }

data Span { first: Version, last: Version }

fn Span.has(self, version: Version) -> Bool { @first <= version <= @last }

// Returns the versions on which a row counts, if it describes `own`.
fn unchanged_span(summaries: [RevisionSummary], own: Version, species: Name) -> Span {
  require own <= summaries.size
  claim every other in 0..=summaries.size {
    result.has(other) == every between in min(own, other)..max(own, other) {
      not summaries[between].changed.has(species)
    }
  }

  previous = summaries[..own].find_last_where(revision => revision.changed.has(species))
  later = summaries[own..]
  unchanged = later.find_where(revision => revision.changed.has(species)) else later.size
  Span { first: if previous is some(at) { at + 1 } else { 0 }, last: own + unchanged }
}

// `throughout` has the regions that were listed. `somewhere` also has the regions that those are
// in, so that a lookup takes no longer for a range of thousands of counties.
type Range {
  versions: Span,
  throughout: Map<Region, Months> = Map(),
  somewhere: Map<Region, Months> = Map(),
}

fn Range.add(edit self, region: Str, months: Months) {
  @throughout.get_or_insert(region, 0) |= months
  for wider in places.with_parents(region) { @somewhere.get_or_insert(wider, 0) |= months }
}

fn Range.months_in(self, region: Str) -> Months {
  var months = @somewhere.get(region) else 0
  for wider in places.with_parents(region) { months |= @throughout.get(wider) else 0 }
  months
}

// The ranges of the species on one version of the list. All versions share `by_species`, since most
// rows count on most of them.
pub type Ranges { by_species: Frozen<Map<Name, List<Range>>>, version: Version }

fn Ranges.of(self, species: Name) -> read Range? {
  (try @by_species.get(species)).first_where(range => range.versions.has(@version))
}

pub type Fit = inside | outside | unknown

pub fn Ranges.fit(self, species: Name, place: Place) -> Fit {
  claim (result is :unknown) == (place.region is none or @of(species) is none)

  range = @of(species) else return :unknown
  region = place.region else return :unknown
  if (range.months_in(region) & place.months) != 0 { :inside } else { :outside }
}

// Drops the candidates that are out of range, but only if another is known to be in range.
// Otherwise the bird may be a vagrant of any of them.
pub fn Ranges.narrow(self, candidates: [Name], place: Place) -> List<Name> {
  claim result.is_empty() == candidates.is_empty()
  claim every name in result { candidates.has(name) }
  claim every name in candidates {
    result.has(name)
      == (@fit(name, place) is not :outside
        or every other in candidates { @fit(other, place) is not :inside })
  }

  if not candidates.any(name => @fit(name, place) is :inside) { return copy candidates }
  candidates.filter(name => @fit(name, place) is not :outside)
}

// Returns the ranges as each revision leaves them. A row that names none describes the last.
pub fn parse(text: Str, summaries: [RevisionSummary], edit spellings: Spellings) -> List<Ranges> {
  require summaries.size > 0

  sheet.refuse_other_columns(text, ["species", "region", "months", "revision"])
  files = summaries.map(revision => revision.file)
  var by_species = Map<Name, List<Range>>()
  sheet.each_row(text, ["species", "region", "months"], row => {
    written = names.one_species(row, "species")
    species = spellings.learn(written)
    region = places.parse_region(row.filled("region"))
    months = places.parse_season(row.filled("months"))
    label = row.get("revision")
    version = if label.is_empty() { summaries.size } else { versions.left_by(files, label) }
    if summaries[version - 1].retired.has(species) {
      file = files[version - 1]
      fail BadRow {
        message: "{written} is off the list by {file}. Under revision, name one that has it",
      }
    }

    edit own = by_species.get_or_insert(species, [])
    if edit own.first_where(range => range.versions.has(version)) is some(known) {
      known.add(region, months)
    } else {
      own.push(Range { versions: unchanged_span(summaries, version, species) })
      own[own.size - 1].add(region, months)
    }
  })

  all = Frozen.of(by_species)
  List.filled_by(summaries.size, at => Ranges { by_species: all, version: at + 1 })
}

// Gives each sighting its new species, and decides whether its location is hidden.
import ./chain { Candidates, Chain, Verdict }
import ./lists { Lists }
import ./names { Name }
import ./places { Place }
import ./sensitive { Sensitive }
import ./sightings { Sighting }

pub data Converted { sighting: Sighting, verdict: Verdict, is_hidden: Bool }

// Returns each name that the sighting has or had, even as one side of an either-or.
pub fn all_names(sighting: Sighting, verdict: Verdict) -> List<Name> {
  sighting.species + verdict.former_names + verdict.species
}

spec fn must_be_hidden(sighting: Sighting, verdict: Verdict, listed: Sensitive) -> Bool {
  sighting.is_hidden
    or (any name in sighting.species { listed.has(name) })
    or (any name in verdict.former_names { listed.has(name) })
    or (any name in verdict.species { listed.has(name) })
}

// Converts a record from each list that it may be on, and keeps all that any of them gives.
fn resolve_from_each(
  steps: Chain,
  possible: Lists,
  recorded: Candidates,
  subspecies: Name?,
  place: Place,
) -> Verdict {
  var verdict = chain.resolve(steps, possible[0], recorded, subspecies, place)
  for used in chain.distinct_lists(steps, possible, recorded)[1..] {
    other = chain.resolve(steps, used, recorded, subspecies, place)
    verdict.former_names.extend(other.former_names)
    if other.species != verdict.species {
      verdict.species = union(verdict.species, other.species)
      verdict.reason = if recorded.size > 1 { :as_recorded } else { :list_unknown }
    }
  }

  verdict
}

fn union(take these: Candidates, those: Candidates) -> Candidates {
  var species = these + those
  species.sort()
  species.dedup()
  species
}

fn convert(take sighting: Sighting, steps: Chain, listed: Sensitive) -> Converted {
  claim result.sighting == old sighting
  claim result.is_hidden == must_be_hidden(result.sighting, result.verdict, listed)

  verdict =
    resolve_from_each(steps, sighting.lists, sighting.species, sighting.subspecies, sighting.place)
  is_hidden = sighting.is_hidden or all_names(sighting, verdict).any(name => listed.has(name))
  Converted { sighting, verdict, is_hidden }
}

pub fn convert_all(take all: List<Sighting>, steps: Chain, listed: Sensitive) -> List<Converted> {
  // No sighting is lost, doubled, moved or altered.
  claim result.size == (old all).size
  claim every at, converted in result { converted.sighting == (old all)[at] }

  // What a sighting becomes doesn't depend on its mark or on the sensitive names.
  claim every converted in result {
    spec seen = converted.sighting
    converted.verdict
      == resolve_from_each(steps, seen.lists, seen.species, seen.subspecies, seen.place)
  }

  // What was hidden stays hidden, and nothing else is hidden without cause.
  claim every converted in result {
    converted.is_hidden == must_be_hidden(converted.sighting, converted.verdict, listed)
  }

  var done = List<Converted>()
  for sighting in take all { done.push(convert(sighting, steps, listed)) }
  done
}

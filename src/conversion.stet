// Gives each sighting its new species, and decides whether its location is hidden.
import ./chain { Chain }
import ./names { Candidates, Name }
import ./sensitive { Sensitive }
import ./sightings { Sighting }
import ./verdicts { Verdict, resolve, resolve_on_each_version }

pub data Converted { sighting: Sighting, verdict: Verdict, is_hidden: Bool }

// The sighting has or had this name, even as one side of an either-or, or a recorded name contains
// it.
spec fn goes_by(sighting: Sighting, verdict: Verdict, name: Name) -> Bool {
  sighting.species.has(name)
    or verdict.former_names.has(name)
    or verdict.species.has(name)
    or any recorded in sighting.species { names.has_words(recorded, name) }
}

// Returns the sensitive names that hide a sighting.
pub fn hiding_names(sighting: Sighting, verdict: Verdict, sensitive: Sensitive) -> List<Name> {
  claim every name: Name {
    result.has(name) == (sensitive.has(name) and goes_by(sighting, verdict, name))
  }

  (sighting.species + verdict.former_names + verdict.species).filter(name => sensitive.has(name))
    + sighting.species.flat_map(name => sensitive.found_in(name))
}

spec fn must_be_hidden(sighting: Sighting, verdict: Verdict, sensitive: Sensitive) -> Bool {
  sighting.is_hidden or any name: Name { sensitive.has(name) and goes_by(sighting, verdict, name) }
}

// Keeps all that any of a record's versions gives. The earliest one's verdict comes first.
fn combine(take verdicts: List<Verdict>, recorded: Candidates) -> Verdict {
  require verdicts.size > 0
  spec given = old verdicts
  claim if given.size == 1 { result == given[0] }
  claim every name: Name {
    result.species.has(name) == (any verdict in given { verdict.species.has(name) })
      and result.former_names.has(name) == any verdict in given { verdict.former_names.has(name) }
  }

  claim if given.size > 1 {
    every at in 1..result.species.size { result.species[at - 1] < result.species[at] }
  }

  if verdicts.size == 1 { return verdicts.remove(0) }
  var species = verdicts.flat_map(verdict => verdict.species)
  species.sort()
  species.dedup()
  reason = if verdicts.all(verdict => verdict.species == verdicts[0].species) {
    verdicts[0].reason
  } else if recorded.size > 1 {
    :as_recorded
  } else {
    :list_unknown
  }

  Verdict { species, reason, former_names: verdicts.flat_map(verdict => verdict.former_names) }
}

pub fn verdicts_by_version(sighting: Sighting, chain: Chain) -> List<Verdict> {
  resolve_on_each_version(
    chain, sighting.versions, sighting.species, sighting.subspecies, sighting.place,
  )
}

fn convert(take sighting: Sighting, chain: Chain, sensitive: Sensitive) -> Converted {
  claim result.sighting == old sighting
  claim result.is_hidden == must_be_hidden(result.sighting, result.verdict, sensitive)

  // It keeps every species that any of its versions gives, and is hidden if any of them hides it.
  spec kept = result.sighting
  claim every version in kept.versions {
    if resolve(chain, version, kept.species, kept.subspecies, kept.place) returns own {
      (every name in own.species { result.verdict.species.has(name) })
        and (result.is_hidden or not must_be_hidden(kept, own, sensitive))
    }
  }

  verdict = combine(verdicts_by_version(sighting, chain), sighting.species)
  is_hidden = sighting.is_hidden or not hiding_names(sighting, verdict, sensitive).is_empty()
  Converted { sighting, verdict, is_hidden }
}

pub fn convert_all(
  take all: List<Sighting>,
  chain: Chain,
  sensitive: Sensitive,
) -> List<Converted> {
  // No sighting is lost, doubled, moved or altered.
  claim result.size == (old all).size
  claim every at, converted in result { converted.sighting == (old all)[at] }

  // What a sighting becomes doesn't depend on its mark or on the sensitive names.
  claim every converted in result {
    spec sighting = converted.sighting
    converted.verdict == combine(
      resolve_on_each_version(
        chain, sighting.versions, sighting.species, sighting.subspecies, sighting.place,
      ),
      sighting.species,
    )
  }

  // What was hidden stays hidden, and nothing else is hidden without cause.
  claim every converted in result {
    converted.is_hidden == must_be_hidden(converted.sighting, converted.verdict, sensitive)
  }

  var done = List<Converted>()
  for sighting in take all { done.push(convert(sighting, chain, sensitive)) }
  done
}

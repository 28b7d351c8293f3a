// What a record becomes: its species, the reason and the names that it had on the way.
import ./bird { Form, species_of }
import ./chain { Chain }
import ./either_or { ends_without_ranges, may_meet }
import ./habits { shows_old_habit }
import ./journey { Journey, Route, follow, may_end_as, ranges_only_narrow }
import ./names { Candidates, Name }
import ./places { Place }
import ./reasons { Reason, reason_for }
import ./starts { are_alike, distinct_versions, first_step, first_steps, starts_alike }
import ./versions { Version, Versions }

// `former_names` are those that the sighting had on the way, and any that were taken from it.
pub data Verdict { species: Candidates, reason: Reason, former_names: List<Name> }

fn final_species(journeys: [Journey]) -> List<Name> {
  claim every name: Name {
    result.has(name) == any journey in journeys { species_of(journey.end.forms).has(name) }
  }

  claim every at in 1..result.size { result[at - 1] < result[at] }

  var species = journeys.flat_map(journey => species_of(journey.end.forms))
  species.sort()
  species.dedup()
  species
}

// Follows each recorded name separately, from its own revision in `firsts`. A range may narrow each
// of them, even to a species that they share, so `resolve` asks `may_meet` before it gives a place.
fn follow_each_name(
  chain: Chain,
  firsts: [Size],
  recorded: Candidates,
  subspecies: Name?,
  place: Place,
) -> Verdict {
  require firsts.size == recorded.size and firsts.all(first => first <= chain.size)

  // No species is added, and wherever the bird was seen, none goes against its recorded subspecies.
  claim every name in result.species {
    any at, start in recorded { may_end_as(chain[firsts[at]..], start, subspecies, name) }
  }

  // Nothing is guessed. Every species that fits stays, as one side of an either-or if need be.
  claim every at, start in recorded {
    spec steps = chain[firsts[at]..]
    every route: Route {
      if route.start == start and route.fits(steps, subspecies, place) {
        result.species.has(route.name_after(steps.size))
      }
    }
  }

  // It's just what the revisions leave of each recorded name, with no species twice.
  claim every name: Name {
    result.species.has(name) == any at, start in recorded {
      species_of(follow(chain[firsts[at]..], start, subspecies, place).end.forms).has(name)
    }
  }

  claim every at in 1..result.species.size { result.species[at - 1] < result.species[at] }

  // No name on any way is forgotten.
  claim every at, start in recorded {
    spec steps = chain[firsts[at]..]
    every way: [Form] {
      if follow(steps, start, subspecies, place).has_way(steps, way) {
        every form in way {
          result.species.has(form.species) or result.former_names.has(form.species)
        }
      }
    }
  }

  journeys = List.filled_by(recorded.size, at => {
    follow(chain[firsts[at]..], recorded[at], subspecies, place)
  })

  species = final_species(journeys)
  reason = reason_for(chain, recorded, journeys, species, place)
  by_side = List.filled_by(recorded.size, at => journeys[at].former_names(chain[firsts[at]..]))
  former_names = by_side.flat_map(own => own)

  prove every at, journey in journeys {
    every way: [Form] {
      if journey.has_way(chain[firsts[at]..], way) {
        every form in way { species.has(form.species) or by_side[at].has(form.species) }
      }
    }
  }

  prove every at, journey in journeys {
    every way: [Form] {
      if journey.has_way(chain[firsts[at]..], way) {
        every form in way { species.has(form.species) or former_names.has(form.species) }
      }
    }
  }

  Verdict { species, reason, former_names }
}

// Converts a record that's on this version of the list.
pub fn resolve(
  chain: Chain,
  version: Version,
  recorded: Candidates,
  subspecies: Name?,
  place: Place,
) -> Verdict {
  // All that's claimed of `follow_each_name` holds, of the revisions that each name doesn't skip.
  claim if first_steps(chain, version, recorded, subspecies) returns firsts {
    if may_meet(chain, firsts, recorded, subspecies) {
      result == follow_each_name(chain, firsts, recorded, subspecies, places.unknown)
    } else {
      result == follow_each_name(chain, firsts, recorded, subspecies, place)
    }
  }

  // A name that shows no old habit, and that no later revision has, stays as it is.
  claim every start in recorded {
    if are_alike(chain, version, chain.size, [start])
        and every at in 0..version { not shows_old_habit(chain, version, at, start, subspecies) } {
      result.species.has(start) and (recorded.size > 1 or result.species.size == 1)
    }
  }

  firsts = first_steps(chain, version, recorded, subspecies)
  if may_meet(chain, firsts, recorded, subspecies) {
    // A range could narrow the names to a species that they share.
    return follow_each_name(chain, firsts, recorded, subspecies, places.unknown)
  }

  follow_each_name(chain, firsts, recorded, subspecies, place)
}

// If all of the recorded names end as one species, each can end as that without the ranges too.
proof fn certain_names_meet(
  chain: Chain,
  firsts: [Size],
  recorded: Candidates,
  subspecies: Name?,
  place: Place,
) {
  require firsts.size == recorded.size > 1 and firsts.all(first => first <= chain.size)
  claim if follow_each_name(chain, firsts, recorded, subspecies, place) returns verdict {
    if may_meet(chain, firsts, recorded, subspecies) returns meet {
      meet or verdict.species.size > 1
    }
  }

  if follow_each_name(chain, firsts, recorded, subspecies, place) returns verdict
      and verdict.species.size == 1 {
    prove every at, start in recorded {
      if ends_without_ranges(chain[firsts[at]..], start, subspecies) returns ends {
        ends.has(verdict.species[0])
      }
    } by {
      ranges_only_narrow(chain[firsts[at]..], chain.size - firsts[at], start, subspecies, place)
      prove if follow(chain[firsts[at]..], start, subspecies, place) returns here {
        verdict.species.has(here.end.forms[0].species)
      }
    }
  }
}

// A range never makes an either-or recording certain. If one is, it would be the same anywhere.
pub proof fn no_range_settles_either_or(
  chain: Chain,
  version: Version,
  recorded: Candidates,
  subspecies: Name?,
  place: Place,
  elsewhere: Place,
) {
  require recorded.size > 1
  claim if resolve(chain, version, recorded, subspecies, place) returns here {
    if resolve(chain, version, recorded, subspecies, elsewhere) returns there {
      here.species.size > 1 or here == there
    }
  }

  if first_steps(chain, version, recorded, subspecies) returns firsts {
    certain_names_meet(chain, firsts, recorded, subspecies, place)
  }
}

proof fn resolves_alike(
  chain: Chain,
  earlier: Version,
  later: Version,
  recorded: Candidates,
  subspecies: Name?,
  place: Place,
) {
  require are_alike(chain, earlier, later, recorded)
  claim if resolve(chain, earlier, recorded, subspecies, place) returns one {
    if resolve(chain, later, recorded, subspecies, place) returns other { one == other }
  }

  // The version only matters for the revision that each name starts at.
  prove every start in recorded {
    first_step(chain, earlier, start, subspecies) == first_step(chain, later, start, subspecies)
  } by {
    starts_alike(chain, earlier, later, start, subspecies)
  }

  prove if first_steps(chain, earlier, recorded, subspecies) returns one {
    if first_steps(chain, later, recorded, subspecies) returns other { one == other }
  }
}

// Returns what a record becomes from the versions that it may be on, with the earliest one's first.
pub fn resolve_on_each_version(
  chain: Chain,
  possible: Versions,
  recorded: Candidates,
  subspecies: Name?,
  place: Place,
) -> List<Verdict> {
  claim result.size > 0 and result[0] == resolve(chain, possible[0], recorded, subspecies, place)
  claim every verdict in result {
    any version in possible {
      verdict == resolve(chain, version, recorded, subspecies, place)
    }
  }

  // Leaving out a version that's like another loses nothing.
  claim every version in possible {
    if resolve(chain, version, recorded, subspecies, place) returns verdict { result.has(verdict) }
  }

  distinct = distinct_versions(chain, possible, recorded)
  verdicts = distinct.map(version => resolve(chain, version, recorded, subspecies, place))
  prove every version in possible {
    every at, kept in distinct {
      if are_alike(chain, kept, version, recorded) {
        if resolve(chain, version, recorded, subspecies, place) returns verdict {
          verdicts[at] == verdict
        }
      }
    }
  } by {
    if are_alike(chain, kept, version, recorded) {
      resolves_alike(chain, kept, version, recorded, subspecies, place)
    }
  }

  verdicts
}

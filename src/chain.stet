// Follows one bird through the revisions, by subspecies first and by place second.
import ./bird { Form, species_of }
import ./habits { shows_old_habit }
import ./journey { Journey, Route, follow, may_end_as, ranges_only_narrow }
import ./lists { Lists }
import ./names { Candidates, Name }
import ./places { Place }
import ./ranges { Ranges }
import ./revisions { Revision }
import ./starts { are_alike, distinct_lists, first_step, first_steps, starts_alike }

// A revision, and the ranges of the species as it leaves them.
pub data Step { revision: Revision, ranges: Ranges }

pub type Chain = List<Step> where it.size > 0

// How a sighting came to be one species, or why it's still several.
pub table Reason | label: Str {
  unchanged      | "unchanged"
  renamed        | "renamed or lumped"
  by_subspecies  | "by subspecies"
  by_range       | "by range"
  overlap        | "ranges overlap"
  out_of_range   | "outside every range"
  no_range       | "range not supplied"
  no_region      | "no region recorded"
  as_recorded    | "recorded as either-or"
  list_unknown   | "list unknown"
}

// `former_names` are those that the sighting had on the way, and any that were taken from it.
pub data Verdict { species: Candidates, reason: Reason, former_names: List<Name> }

fn reason_for_doubt(final: Ranges, species: Candidates, place: Place) -> Reason {
  if place.region is none { return :no_region }
  if species.any(name => final.fit(name, place) is :unknown) { return :no_range }
  if species.any(name => final.fit(name, place) is :inside) { :overlap } else { :out_of_range }
}

fn reason_for(
  chain: Chain,
  recorded: Candidates,
  journeys: [Journey],
  species: Candidates,
  place: Place,
) -> Reason {
  if species.size > 1 and recorded.size > 1 {
    :as_recorded
  } else if species.size > 1 {
    reason_for_doubt(chain[chain.size - 1].ranges, species, place)
  } else if journeys.any(journey => journey.end.used_range) {
    :by_range
  } else if journeys.any(journey => journey.end.used_subspecies) {
    :by_subspecies
  } else if species == recorded {
    :unchanged
  } else {
    :renamed
  }
}

fn final_species(journeys: [Journey]) -> List<Name> {
  claim every name: Name {
    result.has(name) == any journey in journeys { species_of(journey.end.forms).has(name) }
  }

  claim every at in 1..result.size { result[at - 1] < result[at] }

  var species = journeys.flat_map(journey => species_of(journey.end.forms))
  species.sort()
  species.dedup()
  species
}

// Each recorded name is followed separately, from its own first revision, so that a range never
// rules one of them out.
fn resolve_from(
  chain: Chain,
  firsts: [Size],
  recorded: Candidates,
  subspecies: Name?,
  place: Place,
) -> Verdict {
  require firsts.size == recorded.size and firsts.all(first => first <= chain.size)

  // No species is added, and wherever the bird was seen, none goes against its recorded subspecies.
  claim every name in result.species {
    any at, start in recorded { may_end_as(chain[firsts[at]..], start, subspecies, name) }
  }

  // Nothing is guessed. Every species that fits stays, as one side of an either-or if need be.
  claim every at, start in recorded {
    spec steps = chain[firsts[at]..]
    every route: Route {
      if route.start == start and route.fits(steps, subspecies, place) {
        result.species.has(route.name_after(steps.size))
      }
    }
  }

  // It's just what the revisions leave of each recorded name, with no species twice.
  claim every name: Name {
    result.species.has(name) == any at, start in recorded {
      species_of(follow(chain[firsts[at]..], start, subspecies, place).end.forms).has(name)
    }
  }

  claim every at in 1..result.species.size { result.species[at - 1] < result.species[at] }

  // No name on any way is forgotten.
  claim every at, start in recorded {
    spec steps = chain[firsts[at]..]
    every way: [Form] {
      if follow(steps, start, subspecies, place).has_way(steps, way) {
        every form in way {
          result.species.has(form.species) or result.former_names.has(form.species)
        }
      }
    }
  }

  journeys = List.filled_by(recorded.size, at => {
    follow(chain[firsts[at]..], recorded[at], subspecies, place)
  })

  species = final_species(journeys)
  reason = reason_for(chain, recorded, journeys, species, place)
  by_side = List.filled_by(recorded.size, at => journeys[at].former_names(chain[firsts[at]..]))
  former_names = by_side.flat_map(own => own)

  prove every at, journey in journeys {
    every way: [Form] {
      if journey.has_way(chain[firsts[at]..], way) {
        every form in way { species.has(form.species) or by_side[at].has(form.species) }
      }
    }
  }

  prove every at, journey in journeys {
    every way: [Form] {
      if journey.has_way(chain[firsts[at]..], way) {
        every form in way { species.has(form.species) or former_names.has(form.species) }
      }
    }
  }

  Verdict { species, reason, former_names }
}

fn any_overlap(groups: [List<Name>]) -> Bool {
  claim result == any at, group in groups {
    any earlier in 0..at {
      any name in group { groups[earlier].has(name) }
    }
  }

  var found = Set<Name>()
  for at, group in groups {
    invariant every name: Name {
      found.has(name) == any earlier in 0..at { groups[earlier].has(name) }
    }

    if group.any(name => found.has(name)) { return true }
    found.extend(group)
  }

  false
}

fn ends_without_ranges(chain: [Step], start: Name, subspecies: Name?) -> List<Name> {
  species_of(follow(chain, start, subspecies, places.unknown).end.forms)
}

// Whether, leaving ranges aside, two of the recorded names can end as the same species.
fn may_meet(chain: Chain, firsts: [Size], recorded: Candidates, subspecies: Name?) -> Bool {
  require firsts.size == recorded.size and firsts.all(first => first <= chain.size)
  claim result == any at in 0..recorded.size {
    any other in 0..at {
      any name in ends_without_ranges(chain[firsts[at]..], recorded[at], subspecies) {
        ends_without_ranges(chain[firsts[other]..], recorded[other], subspecies).has(name)
      }
    }
  }

  if recorded.size == 1 { return false }
  by_side = List.filled_by(recorded.size, at => {
    ends_without_ranges(chain[firsts[at]..], recorded[at], subspecies)
  })

  any_overlap(by_side)
}

// Converts a record that already uses the first `used` revisions.
pub fn resolve(
  chain: Chain,
  used: Size,
  recorded: Candidates,
  subspecies: Name?,
  place: Place,
) -> Verdict {
  // All that's claimed of `resolve_from` holds, of the revisions that each name doesn't skip.
  spec starts = first_steps(chain, used, recorded, subspecies)
  claim if may_meet(chain, starts, recorded, subspecies) {
    result == resolve_from(chain, starts, recorded, subspecies, places.unknown)
  } else {
    result == resolve_from(chain, starts, recorded, subspecies, place)
  }

  // A name that shows no old habit, and that no later revision has, stays as it is.
  claim every start in recorded {
    if are_alike(chain, used, chain.size, [start])
        and every at in 0..used { not shows_old_habit(chain, used, at, start, subspecies) } {
      result.species.has(start) and (recorded.size > 1 or result.species.size == 1)
    }
  }

  firsts = first_steps(chain, used, recorded, subspecies)
  if may_meet(chain, firsts, recorded, subspecies) {
    // A range could narrow the names to a species that they share.
    return resolve_from(chain, firsts, recorded, subspecies, places.unknown)
  }

  resolve_from(chain, firsts, recorded, subspecies, place)
}

// If all of the recorded names end as one species, each can end as that without the ranges too.
proof fn certain_names_meet(
  chain: Chain,
  firsts: [Size],
  recorded: Candidates,
  subspecies: Name?,
  place: Place,
) {
  require firsts.size == recorded.size > 1 and firsts.all(first => first <= chain.size)
  claim if resolve_from(chain, firsts, recorded, subspecies, place) returns verdict {
    if may_meet(chain, firsts, recorded, subspecies) returns meet {
      meet or verdict.species.size > 1
    }
  }

  if resolve_from(chain, firsts, recorded, subspecies, place) returns verdict
      and verdict.species.size == 1 {
    prove every at, start in recorded {
      if ends_without_ranges(chain[firsts[at]..], start, subspecies) returns ends {
        ends.has(verdict.species[0])
      }
    } by {
      ranges_only_narrow(chain[firsts[at]..], chain.size - firsts[at], start, subspecies, place)
      prove if follow(chain[firsts[at]..], start, subspecies, place) returns here {
        verdict.species.has(here.end.forms[0].species)
      }
    }
  }
}

// A range never makes an either-or recording certain. If one is, it would be the same anywhere.
pub proof fn no_range_settles_either_or(
  chain: Chain,
  used: Size,
  recorded: Candidates,
  subspecies: Name?,
  place: Place,
  elsewhere: Place,
) {
  require recorded.size > 1
  claim if resolve(chain, used, recorded, subspecies, place) returns here {
    if resolve(chain, used, recorded, subspecies, elsewhere) returns there {
      here.species.size > 1 or here == there
    }
  }

  if first_steps(chain, used, recorded, subspecies) returns firsts {
    certain_names_meet(chain, firsts, recorded, subspecies, place)
  }
}

proof fn resolves_alike(
  chain: Chain,
  earlier: Size,
  later: Size,
  recorded: Candidates,
  subspecies: Name?,
  place: Place,
) {
  require are_alike(chain, earlier, later, recorded)
  claim if resolve(chain, earlier, recorded, subspecies, place) returns one {
    if resolve(chain, later, recorded, subspecies, place) returns other { one == other }
  }

  // The list only matters for the revision that each name starts at.
  prove every start in recorded {
    first_step(chain, earlier, start, subspecies) == first_step(chain, later, start, subspecies)
  } by {
    starts_alike(chain, earlier, later, start, subspecies)
  }

  prove if first_steps(chain, earlier, recorded, subspecies) returns one {
    if first_steps(chain, later, recorded, subspecies) returns other { one == other }
  }
}

// Returns what a record becomes from the lists that it may be on, with the earliest list's first.
pub fn resolve_from_each(
  chain: Chain,
  possible: Lists,
  recorded: Candidates,
  subspecies: Name?,
  place: Place,
) -> List<Verdict> {
  claim result.size > 0 and result[0] == resolve(chain, possible[0], recorded, subspecies, place)
  claim every verdict in result {
    any used in possible { verdict == resolve(chain, used, recorded, subspecies, place) }
  }

  // Leaving out a list that's like another loses nothing.
  claim every used in possible {
    if resolve(chain, used, recorded, subspecies, place) returns verdict { result.has(verdict) }
  }

  distinct = distinct_lists(chain, possible, recorded)
  verdicts = distinct.map(used => resolve(chain, used, recorded, subspecies, place))
  prove every used in possible {
    every at, kept in distinct {
      if are_alike(chain, kept, used, recorded) {
        if resolve(chain, used, recorded, subspecies, place) returns verdict {
          verdicts[at] == verdict
        }
      }
    }
  } by {
    if are_alike(chain, kept, used, recorded) {
      resolves_alike(chain, kept, used, recorded, subspecies, place)
    }
  }

  verdicts
}

// The first `count` revisions end at this name, by any lines, from one of `starts`. A way may begin
// at any of them, since a name can come onto the list partway.
spec fn leads_to(chain: [Step], count: Int, starts: [Name], name: Name) -> Bool {
  0 < count <= chain.size and any before: Name {
    (starts.has(before) or leads_to(chain, count - 1, starts, before))
      and any rule in chain[count - 1].revision.rules_for(before) { rule.to == name }
  }
}

pub spec fn follows_from(chain: [Step], starts: [Name], name: Name) -> Bool {
  any count in 1..=chain.size { leads_to(chain, count, starts, name) }
}

// Returns each name that the revisions lead to from `starts`, whatever the subspecies or ranges,
// even if a later one takes it away. That includes a start that some revision leaves as it is.
pub fn names_following(chain: Chain, starts: [Name]) -> Set<Name> {
  claim every name: Name { result.has(name) == follows_from(chain, starts, name) }

  var found = Set<Name>(), current = Set<Name>()
  for at, step in chain {
    invariant every name: Name { current.has(name) == leads_to(chain, at, starts, name) }
    invariant every name: Name {
      found.has(name) == any count in 1..=at { leads_to(chain, count, starts, name) }
    }

    current.extend(starts)
    current = step.revision.successors_of(current)
    found.add_all(current)
  }

  found
}

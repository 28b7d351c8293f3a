// Follows one bird through the revisions, by subspecies first and by place second.
import ./bird { Form, species_of }
import ./journey { Journey, Route, follow, may_end_as, ranges_only_narrow }
import ./lists { Lists }
import ./names { Candidates, Name }
import ./places { Place }
import ./ranges { Ranges }
import ./revisions { Revision, successors }

// A revision, and the ranges of the species as it leaves them.
pub data Step { revision: Revision, ranges: Ranges }

pub type Chain = List<Step> where it.size > 0

// How a sighting came to be one species, or why it's still several.
pub table Reason | label: Str {
  unchanged      | "unchanged"
  renamed        | "renamed or lumped"
  by_subspecies  | "by subspecies"
  by_range       | "by range"
  overlap        | "ranges overlap"
  out_of_range   | "outside every range"
  no_range       | "range not supplied"
  no_region      | "no region recorded"
  as_recorded    | "recorded as either-or"
  list_unknown   | "list unknown"
}

// `former_names` are those that the sighting had on the way, and any that were taken from it.
pub data Verdict { species: Candidates, reason: Reason, former_names: List<Name> }

fn reason_for_doubt(final: Ranges, species: Candidates, place: Place) -> Reason {
  if place.region is none { return :no_region }
  if species.any(name => final.fit(name, place) is :unknown) { return :no_range }
  if species.any(name => final.fit(name, place) is :inside) { :overlap } else { :out_of_range }
}

fn reason_for(
  chain: Chain,
  recorded: Candidates,
  journeys: [Journey],
  species: Candidates,
  place: Place,
) -> Reason {
  if species.size > 1 and recorded.size > 1 {
    :as_recorded
  } else if species.size > 1 {
    reason_for_doubt(chain[chain.size - 1].ranges, species, place)
  } else if journeys.any(journey => journey.end.used_range) {
    :by_range
  } else if journeys.any(journey => journey.end.used_subspecies) {
    :by_subspecies
  } else if species == recorded {
    :unchanged
  } else {
    :renamed
  }
}

fn final_species(journeys: [Journey]) -> List<Name> {
  claim every name: Name {
    result.has(name) == any journey in journeys { species_of(journey.end.forms).has(name) }
  }

  claim every at in 1..result.size { result[at - 1] < result[at] }

  var species = journeys.flat_map(journey => species_of(journey.end.forms))
  species.sort()
  species.dedup()
  species
}

// Of the first `used` revisions, the one at `at` is the last with this name, and takes it away.
spec fn shows_old_name(chain: [Step], used: Int, at: Int, name: Name) -> Bool {
  0 <= at < used <= chain.size
    and chain[at].revision.removes(name)
    and every later in at + 1..used { not chain[later].revision.mentions(name) }
}

// The revision at `at` has a line for this subspecies of `name`, from whose successor any lines
// lead to `end` on the list that has had `count` revisions.
spec fn sends(chain: [Step], at: Int, count: Int, name: Name, subspecies: Name, end: Name) -> Bool {
  decreases max(count, 0)

  0 <= at < count <= chain.size
    and if count == at + 1 {
      any rule in chain[at].revision.rules_for(name) {
        rule.subspecies == subspecies and rule.to == end
      }
    } else {
      any before: Name {
        sends(chain, at, count - 1, name, subspecies, before)
          and any rule in chain[count - 1].revision.rules_for(before) { rule.to == end }
      }
    }
}

// Of the first `used` revisions, the one at `at` is the last to give this name's subspecies, which
// hasn't had the name on any list since.
spec fn shows_old_subspecies(
  chain: [Step],
  used: Int,
  at: Int,
  name: Name,
  subspecies: Name,
) -> Bool {
  0 <= at < used <= chain.size
    and chain[at].revision.gives(name, subspecies)
    and (every later in at + 1..used { not chain[later].revision.gives(name, subspecies) })
    and every count in at + 1..=used { not sends(chain, at, count, name, subspecies, name) }
}

spec fn shows_old_habit(chain: [Step], used: Int, at: Int, name: Name, subspecies: Name?) -> Bool {
  shows_old_name(chain, used, at, name)
    or (subspecies is some(one) and shows_old_subspecies(chain, used, at, name, one))
}

fn find_old_name(chain: Chain, used: Size, name: Name) -> Size? {
  require used <= chain.size
  claim every at: Size { (result == at) == shows_old_name(chain, used, at, name) }

  last = try chain[..used].find_last_where(step => step.revision.has(name))
  if chain[last].revision.removes(name) { last } else { none }
}

fn find_old_subspecies(chain: Chain, used: Size, name: Name, subspecies: Name) -> Size? {
  require used <= chain.size
  claim every at: Size {
    (result == at) == shows_old_subspecies(chain, used, at, name, subspecies)
  }

  last = try chain[..used].find_last_where(step => step.revision.gives(name, subspecies))
  lines = chain[last].revision.rules_for(name).filter(rule => rule.subspecies == subspecies)
  var current = Set.of(successors(lines))
  for at in last + 1..used {
    invariant every end: Name {
      current.has(end) == sends(chain, last, at, name, subspecies, end)
    }

    invariant every count in last + 1..at { not sends(chain, last, count, name, subspecies, name) }

    if current.has(name) { return none }
    current = chain[at].revision.successors_of(current)
  }

  if current.has(name) { none } else { last }
}

// Returns how many revisions one recorded name skips, if its record uses the first `used`.
pub fn skipped(chain: Chain, used: Size, name: Name, subspecies: Name?) -> Size {
  require used <= chain.size

  // It goes through none that it uses, unless it shows an old habit. Then it starts at the
  // earliest.
  claim result == used or shows_old_habit(chain, used, result, name, subspecies)
  claim every at in 0..used {
    if shows_old_habit(chain, used, at, name, subspecies) { result <= at }
  }

  by_name = find_old_name(chain, used, name) else used
  one = subspecies else return by_name
  min(by_name, find_old_subspecies(chain, used, name, one) else used)
}

pub proof fn skips_no_fewer(
  chain: Chain,
  earlier: Size,
  later: Size,
  name: Name,
  subspecies: Name?,
) {
  require earlier <= later <= chain.size
  claim skipped(chain, earlier, name, subspecies) <= skipped(chain, later, name, subspecies)

  prove every at in 0..earlier {
    if shows_old_habit(chain, later, at, name, subspecies) {
      shows_old_habit(chain, earlier, at, name, subspecies)
    }
  }
}

// Returns the first revision that a recorded name is followed through. Those that don't have the
// name would leave it as it is.
pub fn first_step(chain: Chain, used: Size, name: Name, subspecies: Name?) -> Size {
  require used <= chain.size
  spec unskipped = skipped(chain, used, name, subspecies)
  claim unskipped <= result <= chain.size
  claim every at in unskipped..result { not chain[at].revision.mentions(name) }
  claim result == chain.size or chain[result].revision.mentions(name)

  start = skipped(chain, used, name, subspecies)
  start + (chain[start..].find_where(step => step.revision.has(name)) else chain.size - start)
}

// No revision between the two lists has any of these names.
pub spec fn are_alike(chain: [Step], earlier: Int, later: Int, recorded: [Name]) -> Bool {
  0 <= earlier <= later <= chain.size and every at in earlier..later {
    every name in recorded { not chain[at].revision.mentions(name) }
  }
}

// Leaves out each list that's the same for these names as the one before it. Converting an undated
// record from every list would take quadratic time.
pub fn distinct_lists(chain: Chain, possible: Lists, recorded: [Name]) -> Lists {
  require possible.all(used => used <= chain.size)
  claim result[0] == possible[0]
  claim every kept in result { possible.has(kept) }
  claim every used in possible {
    any kept in result { are_alike(chain, kept, used, recorded) }
  }

  var found: Lists = [possible[0]]
  for at in 1..possible.size {
    invariant are_alike(chain, found[found.size - 1], possible[at - 1], recorded)
    invariant every used in possible[..at] {
      any kept in found { are_alike(chain, kept, used, recorded) }
    }

    between = chain[possible[at - 1]..possible[at]]
    if between.any(step => recorded.any(name => step.revision.has(name))) {
      found.push(possible[at])
    }
  }

  found
}

// Each recorded name is followed separately, from its own first revision, so that a range never
// rules one of them out.
fn resolve_from(
  chain: Chain,
  firsts: [Size],
  recorded: Candidates,
  subspecies: Name?,
  place: Place,
) -> Verdict {
  require firsts.size == recorded.size and firsts.all(first => first <= chain.size)

  // No species is added, and wherever the bird was seen, none goes against its recorded subspecies.
  claim every name in result.species {
    any at, start in recorded { may_end_as(chain[firsts[at]..], start, subspecies, name) }
  }

  // Nothing is guessed. Every species that fits stays, as one side of an either-or if need be.
  claim every at, start in recorded {
    spec steps = chain[firsts[at]..]
    every route: Route {
      if route.start == start and route.fits(steps, subspecies, place) {
        result.species.has(route.name_after(steps.size))
      }
    }
  }

  // It's just what the revisions leave of each recorded name, with no species twice.
  claim every name: Name {
    result.species.has(name) == any at, start in recorded {
      species_of(follow(chain[firsts[at]..], start, subspecies, place).end.forms).has(name)
    }
  }

  claim every at in 1..result.species.size { result.species[at - 1] < result.species[at] }

  // No name on any way is forgotten.
  claim every at, start in recorded {
    spec steps = chain[firsts[at]..]
    every way: [Form] {
      if follow(steps, start, subspecies, place).has_way(steps, way) {
        every form in way {
          result.species.has(form.species) or result.former_names.has(form.species)
        }
      }
    }
  }

  journeys = List.filled_by(recorded.size, at => {
    follow(chain[firsts[at]..], recorded[at], subspecies, place)
  })

  species = final_species(journeys)
  reason = reason_for(chain, recorded, journeys, species, place)
  by_side = List.filled_by(recorded.size, at => journeys[at].former_names(chain[firsts[at]..]))
  former_names = by_side.flat_map(own => own)

  prove every at, journey in journeys {
    every way: [Form] {
      if journey.has_way(chain[firsts[at]..], way) {
        every form in way { species.has(form.species) or by_side[at].has(form.species) }
      }
    }
  }

  prove every at, journey in journeys {
    every way: [Form] {
      if journey.has_way(chain[firsts[at]..], way) {
        every form in way { species.has(form.species) or former_names.has(form.species) }
      }
    }
  }

  Verdict { species, reason, former_names }
}

fn first_steps(chain: Chain, used: Size, recorded: [Name], subspecies: Name?) -> List<Size> {
  claim result.size == recorded.size
  claim every at, name in recorded { result[at] == first_step(chain, used, name, subspecies) }

  recorded.map(name => first_step(chain, used, name, subspecies))
}

fn any_overlap(groups: [List<Name>]) -> Bool {
  claim result == any at, group in groups {
    any earlier in 0..at {
      any name in group { groups[earlier].has(name) }
    }
  }

  var found = Set<Name>()
  for at, group in groups {
    invariant every name: Name {
      found.has(name) == any earlier in 0..at { groups[earlier].has(name) }
    }

    if group.any(name => found.has(name)) { return true }
    found.extend(group)
  }

  false
}

fn ends_without_ranges(chain: [Step], start: Name, subspecies: Name?) -> List<Name> {
  species_of(follow(chain, start, subspecies, places.unknown).end.forms)
}

// Whether, leaving ranges aside, two of the recorded names can end as the same species.
fn may_meet(chain: Chain, firsts: [Size], recorded: Candidates, subspecies: Name?) -> Bool {
  require firsts.size == recorded.size and firsts.all(first => first <= chain.size)
  claim result == any at in 0..recorded.size {
    any other in 0..at {
      any name in ends_without_ranges(chain[firsts[at]..], recorded[at], subspecies) {
        ends_without_ranges(chain[firsts[other]..], recorded[other], subspecies).has(name)
      }
    }
  }

  if recorded.size == 1 { return false }
  by_side = List.filled_by(recorded.size, at => {
    ends_without_ranges(chain[firsts[at]..], recorded[at], subspecies)
  })

  any_overlap(by_side)
}

// Converts a record that already uses the first `used` revisions.
pub fn resolve(
  chain: Chain,
  used: Size,
  recorded: Candidates,
  subspecies: Name?,
  place: Place,
) -> Verdict {
  // All that's claimed of `resolve_from` holds, of the revisions that each name doesn't skip.
  spec starts = first_steps(chain, used, recorded, subspecies)
  claim if may_meet(chain, starts, recorded, subspecies) {
    result == resolve_from(chain, starts, recorded, subspecies, places.unknown)
  } else {
    result == resolve_from(chain, starts, recorded, subspecies, place)
  }

  // A name that shows no old habit, and that no later revision has, stays as it is.
  claim every start in recorded {
    if are_alike(chain, used, chain.size, [start])
        and every at in 0..used { not shows_old_habit(chain, used, at, start, subspecies) } {
      result.species.has(start) and (recorded.size > 1 or result.species.size == 1)
    }
  }

  firsts = first_steps(chain, used, recorded, subspecies)
  if may_meet(chain, firsts, recorded, subspecies) {
    // A range could narrow the names to a species that they share.
    return resolve_from(chain, firsts, recorded, subspecies, places.unknown)
  }

  resolve_from(chain, firsts, recorded, subspecies, place)
}

// If all of the recorded names end as one species, each can end as that without the ranges too.
proof fn certain_names_meet(
  chain: Chain,
  firsts: [Size],
  recorded: Candidates,
  subspecies: Name?,
  place: Place,
) {
  require firsts.size == recorded.size > 1 and firsts.all(first => first <= chain.size)
  claim if resolve_from(chain, firsts, recorded, subspecies, place) returns verdict {
    if may_meet(chain, firsts, recorded, subspecies) returns meet {
      meet or verdict.species.size > 1
    }
  }

  if resolve_from(chain, firsts, recorded, subspecies, place) returns verdict
      and verdict.species.size == 1 {
    prove every at, start in recorded {
      if ends_without_ranges(chain[firsts[at]..], start, subspecies) returns ends {
        ends.has(verdict.species[0])
      }
    } by {
      ranges_only_narrow(chain[firsts[at]..], chain.size - firsts[at], start, subspecies, place)
      prove if follow(chain[firsts[at]..], start, subspecies, place) returns here {
        verdict.species.has(here.end.forms[0].species)
      }
    }
  }
}

// A range never makes an either-or recording certain. If one is, it would be the same anywhere.
pub proof fn no_range_settles_either_or(
  chain: Chain,
  used: Size,
  recorded: Candidates,
  subspecies: Name?,
  place: Place,
  elsewhere: Place,
) {
  require recorded.size > 1
  claim if resolve(chain, used, recorded, subspecies, place) returns here {
    if resolve(chain, used, recorded, subspecies, elsewhere) returns there {
      here.species.size > 1 or here == there
    }
  }

  if first_steps(chain, used, recorded, subspecies) returns firsts {
    certain_names_meet(chain, firsts, recorded, subspecies, place)
  }
}

proof fn stays_away(
  chain: [Step],
  at: Int,
  earlier: Int,
  later: Int,
  name: Name,
  subspecies: Name,
) {
  require at < earlier and are_alike(chain, earlier, later, [name])
  require not sends(chain, at, earlier, name, subspecies, name)
  claim every count in earlier..=later { not sends(chain, at, count, name, subspecies, name) }
  decreases later

  if earlier < later { stays_away(chain, at, earlier, later - 1, name, subspecies) }
}

pub proof fn starts_alike(chain: Chain, earlier: Size, later: Size, name: Name, subspecies: Name?) {
  require are_alike(chain, earlier, later, [name])
  claim first_step(chain, earlier, name, subspecies) == first_step(chain, later, name, subspecies)

  // Only a revision that has the name can give its subspecies, or lead back to it.
  if subspecies is some(one) {
    prove every at in earlier..later { not chain[at].revision.gives(name, one) }
    prove every at in 0..earlier {
      if shows_old_subspecies(chain, earlier, at, name, one) {
        shows_old_subspecies(chain, later, at, name, one)
      }
    } by {
      if shows_old_subspecies(chain, earlier, at, name, one) {
        stays_away(chain, at, earlier, later, name, one)
      }
    }
  }

  prove every at: Int {
    shows_old_habit(chain, earlier, at, name, subspecies)
      == shows_old_habit(chain, later, at, name, subspecies)
  }
}

proof fn resolves_alike(
  chain: Chain,
  earlier: Size,
  later: Size,
  recorded: Candidates,
  subspecies: Name?,
  place: Place,
) {
  require are_alike(chain, earlier, later, recorded)
  claim if resolve(chain, earlier, recorded, subspecies, place) returns one {
    if resolve(chain, later, recorded, subspecies, place) returns other { one == other }
  }

  // The list only matters for the revision that each name starts at.
  prove every start in recorded {
    first_step(chain, earlier, start, subspecies) == first_step(chain, later, start, subspecies)
  } by {
    starts_alike(chain, earlier, later, start, subspecies)
  }

  prove if first_steps(chain, earlier, recorded, subspecies) returns one {
    if first_steps(chain, later, recorded, subspecies) returns other { one == other }
  }
}

// Returns what a record becomes from the lists that it may be on, with the earliest list's first.
pub fn resolve_from_each(
  chain: Chain,
  possible: Lists,
  recorded: Candidates,
  subspecies: Name?,
  place: Place,
) -> List<Verdict> {
  claim result.size > 0 and result[0] == resolve(chain, possible[0], recorded, subspecies, place)
  claim every verdict in result {
    any used in possible { verdict == resolve(chain, used, recorded, subspecies, place) }
  }

  // Leaving out a list that's like another loses nothing.
  claim every used in possible {
    if resolve(chain, used, recorded, subspecies, place) returns verdict { result.has(verdict) }
  }

  distinct = distinct_lists(chain, possible, recorded)
  verdicts = distinct.map(used => resolve(chain, used, recorded, subspecies, place))
  prove every used in possible {
    every at, kept in distinct {
      if are_alike(chain, kept, used, recorded) {
        if resolve(chain, used, recorded, subspecies, place) returns verdict {
          verdicts[at] == verdict
        }
      }
    }
  } by {
    if are_alike(chain, kept, used, recorded) {
      resolves_alike(chain, kept, used, recorded, subspecies, place)
    }
  }

  verdicts
}

// The first `count` revisions end at this name, by any lines, from one of `starts`. A way may begin
// at any of them, since a name can come onto the list partway.
spec fn leads_to(chain: [Step], count: Int, starts: [Name], name: Name) -> Bool {
  0 < count <= chain.size and any before: Name {
    (starts.has(before) or leads_to(chain, count - 1, starts, before))
      and any rule in chain[count - 1].revision.rules_for(before) { rule.to == name }
  }
}

pub spec fn follows_from(chain: [Step], starts: [Name], name: Name) -> Bool {
  any count in 1..=chain.size { leads_to(chain, count, starts, name) }
}

// Returns each name that the revisions lead to from `starts`, whatever the subspecies or ranges,
// even if a later one takes it away. That includes a start that some revision leaves as it is.
pub fn names_following(chain: Chain, starts: [Name]) -> Set<Name> {
  claim every name: Name { result.has(name) == follows_from(chain, starts, name) }

  var found = Set<Name>(), current = Set<Name>()
  for at, step in chain {
    invariant every name: Name { current.has(name) == leads_to(chain, at, starts, name) }
    invariant every name: Name {
      found.has(name) == any count in 1..=at { leads_to(chain, count, starts, name) }
    }

    current.extend(starts)
    current = step.revision.successors_of(current)
    found.add_all(current)
  }

  found
}

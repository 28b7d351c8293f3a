// Follows one bird through the revisions, by subspecies first and by place second.
import ./lists { Lists }
import ./names { Candidates, Name }
import ./places { Place }
import ./ranges { Ranges }
import ./revisions { Revision, Rule, successors }
import ./subspecies { allows, choose_rules, heeds }

// A revision, and the ranges of the species as it leaves them.
pub data Step { revision: Revision, ranges: Ranges }

pub type Chain = List<Step> where it.size > 0

// One thing that a bird may be. `subspecies` has the recorded one first, and then any that lumps
// gave it on its way to this species.
data Form { species: Name, subspecies: List<Name> }

spec fn Form.is_recorded_as(self, species: Name, subspecies: Name?) -> Bool {
  @species == species and @subspecies.size <= 1 and @subspecies.first() == subspecies
}

spec fn Form.follows(self, before: Form, rule: Rule) -> Bool {
  @species == rule.to
    and if rule.new_subspecies is some(given) and not before.subspecies.has(given) {
      @subspecies == before.subspecies + [given]
    } else {
      @subspecies == before.subspecies
    }
}

fn Form.along(self, rule: Rule) -> Form {
  claim result.follows(self, rule)

  var subspecies = copy @subspecies
  if rule.new_subspecies is some(given) { subspecies.push_unique(given) }
  Form { species: rule.to, subspecies }
}

// Returns each species once.
fn species_of(forms: [Form]) -> List<Name> {
  claim every name: Name {
    result.has(name) == any form in forms { form.species == name }
  }

  var found = List<Name>()
  for form in forms { found.push_unique(form.species) }
  found
}

type Forms = List<Form> where it.size > 0

// What's known of a bird between two revisions. `taken_names` are those that revisions have taken
// from it, even on a way that's ruled out later.
data Bird {
  forms: Forms,
  taken_names: List<Name> = [],
  used_subspecies: Bool = false,
  used_range: Bool = false,
}

// `found` has what the form becomes by every line that none of its subspecies rules out.
spec fn Step.all_successors_in(self, found: [Form], form: Form, later: [Step]) -> Bool {
  spec rules = @revision.rules_for(form.species)
  every rule in rules {
    if every one in form.subspecies { allows(one, rule, rules, later) } {
      any next in found { next.follows(form, rule) }
    }
  }
}

// Returns what one form may become, wherever the bird was seen.
fn Step.next_forms(self, form: Form, later: [Step]) -> List<Form> {
  // It only follows lines that heed its subspecies.
  spec rules = @revision.rules_for(form.species)
  claim every next in result {
    any rule in rules {
      next.follows(form, rule)
        and heeds(form.subspecies, rule.to, rules, later)
        and (form.subspecies.is_empty() or allows(form.subspecies[0], rule, rules, later))
    }
  }

  claim @all_successors_in(result, form, later)

  choose_rules(@revision.rules_for(form.species), form.subspecies, later)
    .map(rule => form.along(rule))
}

fn Step.possible_forms(self, bird: Bird, later: [Step]) -> List<Form> {
  claim every next: Form {
    result.has(next) == any form in bird.forms { @next_forms(form, later).has(next) }
  }

  claim every form in bird.forms { @all_successors_in(result, form, later) }

  var possible = List<Form>()
  for form in bird.forms {
    own = @next_forms(form, later)
    for next in own { possible.push_unique(next) }
    prove every next in own { possible.has(next) }
  }

  possible
}

fn Step.apply(self, bird: Bird, place: Place, later: [Step]) -> Bird {
  // A bird only becomes what its subspecies leave, wherever it was seen.
  claim every form in result.forms { @possible_forms(bird, later).has(form) }

  // It keeps every successor that's neither out of range nor ruled out by a subspecies.
  claim every form in bird.forms {
    spec rules = @revision.rules_for(form.species)
    every rule in rules {
      if every one in form.subspecies { allows(one, rule, rules, later) } {
        @ranges.fit(rule.to, place) is :outside
          or any next in result.forms { next.follows(form, rule) }
      }
    }
  }

  // One that's out of range goes just if another is in range.
  claim every form in @possible_forms(bird, later) {
    result.forms.has(form)
      == (@ranges.fit(form.species, place) is not :outside
        or every other in @possible_forms(bird, later) {
          @ranges.fit(other.species, place) is not :inside
        })
  }

  every_successor = successors(bird.forms.flat_map(form => @revision.rules_for(form.species)))
  forms = @possible_forms(bird, later)
  possible = species_of(forms)
  species = @ranges.narrow(possible, place)
  kept = forms.filter(form => species.has(form.species))
  prove every form in forms { possible.has(form.species) }

  var taken_names = copy bird.taken_names
  for form in bird.forms {
    if not every_successor.has(form.species) { taken_names.push_unique(form.species) }
  }

  Bird {
    forms: kept,
    taken_names,
    used_subspecies: bird.used_subspecies or possible.size < every_successor.size,
    used_range: bird.used_range or species.size < possible.size,
  }
}

// The first `count` revisions lead from `start` to this form, by lines that the recorded subspecies
// allows and that heed each one from a lump on the way. No place or range comes into it.
spec fn may_become(chain: [Step], count: Int, start: Name, subspecies: Name?, form: Form) -> Bool {
  if not 0 < count <= chain.size { return form.is_recorded_as(start, subspecies) }
  any before: Form {
    spec rules = chain[count - 1].revision.rules_for(before.species)
    may_become(chain, count - 1, start, subspecies, before) and any rule in rules {
      form.follows(before, rule)
        and heeds(before.subspecies, rule.to, rules, chain[count..])
        and if subspecies is some(one) { allows(one, rule, rules, chain[count..]) }
    }
  }
}

spec fn may_end_as(chain: [Step], start: Name, subspecies: Name?, name: Name) -> Bool {
  any form: Form {
    form.species == name and may_become(chain, chain.size, start, subspecies, form)
  }
}

// A recorded name, and a line of each revision that the bird may have followed from it.
spec data Route { start: Name, lines: List<Rule> }

spec fn Route.name_after(self, count: Int) -> Name {
  if 0 < count <= @lines.size { @lines[count - 1].to } else { @start }
}

spec fn Route.gives(self, count: Int, subspecies: Name) -> Bool {
  any at, line in @lines { at < count and line.new_subspecies == subspecies }
}

// The form has the route's name after `count` revisions, and no subspecies from any other way.
spec fn Route.reaches(self, count: Int, subspecies: Name?, form: Form) -> Bool {
  form.species == @name_after(count)
    and every one in form.subspecies { subspecies == one or @gives(count, one) }
}

// Nothing speaks against it: no range, nor the recorded subspecies, nor one from a lump on the way.
spec fn Route.fits(self, chain: [Step], subspecies: Name?, place: Place) -> Bool {
  @lines.size == chain.size and every at, line in @lines {
    spec rules = chain[at].revision.rules_for(@name_after(at))
    rules.has(line) and chain[at].ranges.fit(line.to, place) is not :outside and every one: Name {
      if subspecies == one or @gives(at, one) { allows(one, line, rules, chain[at + 1..]) }
    }
  }
}

// `before` has what was known of the bird as it came to each revision.
data Journey { before: List<Bird>, end: Bird }

fn follow(chain: [Step], species: Name, subspecies: Name?, place: Place) -> Journey {
  // It starts as what was recorded, and leaves out no revision.
  spec first = result.before.first() else result.end
  claim result.before.size == chain.size and first.forms.size == 1
  claim first.forms[0].is_recorded_as(species, subspecies)
  claim every at, step in chain {
    step.apply(result.before[at], place, chain[at + 1..]) returns _
  }

  claim every at, step in chain {
    step.apply(result.before[at], place, chain[at + 1..])
      == if at + 1 < chain.size { result.before[at + 1] } else { result.end }
  }

  claim every form in result.end.forms { may_become(chain, chain.size, species, subspecies, form) }

  claim every route: Route {
    if route.start == species and route.fits(chain, subspecies, place) {
      any form in result.end.forms { form.species == route.name_after(chain.size) }
    }
  }

  var start = Form { species, subspecies: [] }
  if subspecies is some(recorded) { start.subspecies.push(recorded) }
  var bird = Bird { forms: [start] }, before = List<Bird>()
  before.reserve(chain.size)
  for at, step in chain {
    invariant every done in 0..at {
      chain[done].apply(before[done], place, chain[done + 1..]) returns _
    }

    invariant every done in 0..at {
      chain[done].apply(before[done], place, chain[done + 1..])
        == if done + 1 < at { before[done + 1] } else { bird }
    }

    invariant every form in bird.forms {
      if subspecies is some(one) { form.subspecies.size > 0 and form.subspecies[0] == one }
    }

    invariant every form in bird.forms { may_become(chain, at, species, subspecies, form) }
    invariant every route: Route {
      if route.start == species and route.fits(chain, subspecies, place) {
        any form in bird.forms { route.reaches(at, subspecies, form) }
      }
    }

    next = step.apply(bird, place, chain[at + 1..])
    prove every route: Route {
      if route.start == species and route.fits(chain, subspecies, place) {
        any form in next.forms { route.reaches(at + 1, subspecies, form) }
      }
    } by {
      prove every form in bird.forms {
        if route.reaches(at, subspecies, form) {
          any after in next.forms { after.follows(form, route.lines[at]) }
        }
      }

      prove every form in bird.forms {
        every after in next.forms {
          if route.reaches(at, subspecies, form) and after.follows(form, route.lines[at]) {
            route.reaches(at + 1, subspecies, after)
          }
        }
      }
    }

    before.push(replace(edit bird, next))
  }

  Journey { before, end: bird }
}

// A way has a form for each version of the list. Each is one that the bird may still have been
// there, and follows from the one before by a line that its subspecies allow.
spec fn Journey.has_way(self, chain: [Step], way: [Form]) -> Bool {
  @before.size == chain.size
    and way.size == chain.size + 1
    and @end.forms.has(way[chain.size])
    and every at, bird in @before {
      bird.forms.has(way[at]) and chain[at].next_forms(way[at], chain[at + 1..]).has(way[at + 1])
    }
}

// Returns those of the bird's forms that this revision may turn into one of `ends`.
fn Step.leading_to(self, ends: [Form], bird: Bird, later: [Step]) -> List<Form> {
  claim every form in bird.forms {
    every next in @next_forms(form, later) {
      if ends.has(next) { result.has(form) }
    }
  }

  if bird.forms.size == 1 { return bird.forms }  // Every way goes through it.
  bird.forms.filter(form => @next_forms(form, later).any(next => ends.has(next)))
}

// Returns the names that were taken from the bird, and the others on every way to a species that it
// ends as. This works backward, since a later revision may rule out a way that one leaves open.
fn Journey.former_names(self, chain: [Step]) -> List<Name> {
  claim every way: [Form] {
    if @has_way(chain, way) {
      every form in way {
        result.has(form.species) or species_of(@end.forms).has(form.species)
      }
    }
  }

  final = species_of(@end.forms)
  var found = copy @end.taken_names, open: List<Form> = copy @end.forms
  for at, bird in reverse @before {
    invariant every way: [Form] {
      if @has_way(chain, way) {
        open.has(way[at]) and every later in at..way.size {
          found.has(way[later].species) or final.has(way[later].species)
        }
      }
    }

    open = chain[at].leading_to(open, bird, chain[at + 1..])
    for form in open {
      if not final.has(form.species) { found.push_unique(form.species) }
    }
  }

  found
}

// How a sighting came to be one species, or why it's still several.
pub table Reason | label: Str {
  unchanged      | "unchanged"
  renamed        | "renamed or lumped"
  by_subspecies  | "by subspecies"
  by_range       | "by range"
  overlap        | "ranges overlap"
  out_of_range   | "outside every range"
  no_range       | "range not supplied"
  no_region      | "no region recorded"
  as_recorded    | "recorded as either-or"
  list_unknown   | "list unknown"
}

// `former_names` are those that the sighting had on the way, and any that were taken from it.
pub data Verdict { species: Candidates, reason: Reason, former_names: List<Name> }

fn reason_for_doubt(final: Ranges, species: Candidates, place: Place) -> Reason {
  if place.region is none { return :no_region }
  if species.any(name => final.fit(name, place) is :unknown) { return :no_range }
  if species.any(name => final.fit(name, place) is :inside) { :overlap } else { :out_of_range }
}

fn reason_for(
  chain: Chain,
  recorded: Candidates,
  journeys: [Journey],
  species: Candidates,
  place: Place,
) -> Reason {
  if species.size > 1 and recorded.size > 1 {
    :as_recorded
  } else if species.size > 1 {
    reason_for_doubt(chain[chain.size - 1].ranges, species, place)
  } else if journeys.any(journey => journey.end.used_range) {
    :by_range
  } else if journeys.any(journey => journey.end.used_subspecies) {
    :by_subspecies
  } else if species == recorded {
    :unchanged
  } else {
    :renamed
  }
}

fn final_species(journeys: [Journey]) -> List<Name> {
  claim every name: Name {
    result.has(name) == any journey in journeys { species_of(journey.end.forms).has(name) }
  }

  claim every at in 1..result.size { result[at - 1] < result[at] }

  var species = journeys.flat_map(journey => species_of(journey.end.forms))
  species.sort()
  species.dedup()
  species
}

// Of the first `used` revisions, the one at `at` is the last with this name, and takes it away.
spec fn shows_old_name(chain: [Step], used: Int, at: Int, name: Name) -> Bool {
  0 <= at < used <= chain.size
    and chain[at].revision.removes(name)
    and every later in at + 1..used { not chain[later].revision.mentions(name) }
}

// The revision at `at` has a line for this subspecies of `name`, from whose successor any lines
// lead to `end` on the list that has had `count` revisions.
spec fn sends(chain: [Step], at: Int, count: Int, name: Name, subspecies: Name, end: Name) -> Bool {
  decreases max(count, 0)

  0 <= at < count <= chain.size
    and if count == at + 1 {
      any rule in chain[at].revision.rules_for(name) {
        rule.subspecies == subspecies and rule.to == end
      }
    } else {
      any before: Name {
        sends(chain, at, count - 1, name, subspecies, before)
          and any rule in chain[count - 1].revision.rules_for(before) { rule.to == end }
      }
    }
}

// Of the first `used` revisions, the one at `at` is the last to give this name's subspecies, which
// hasn't had the name on any list since.
spec fn shows_old_subspecies(
  chain: [Step],
  used: Int,
  at: Int,
  name: Name,
  subspecies: Name,
) -> Bool {
  0 <= at < used <= chain.size
    and chain[at].revision.gives(name, subspecies)
    and (every later in at + 1..used { not chain[later].revision.gives(name, subspecies) })
    and every count in at + 1..=used { not sends(chain, at, count, name, subspecies, name) }
}

spec fn shows_old_habit(chain: [Step], used: Int, at: Int, name: Name, subspecies: Name?) -> Bool {
  shows_old_name(chain, used, at, name)
    or (subspecies is some(one) and shows_old_subspecies(chain, used, at, name, one))
}

fn find_old_name(chain: Chain, used: Size, name: Name) -> Size? {
  require used <= chain.size
  claim every at: Size { (result == at) == shows_old_name(chain, used, at, name) }

  last = try chain[..used].find_last_where(step => step.revision.has(name))
  if chain[last].revision.removes(name) { last } else { none }
}

fn find_old_subspecies(chain: Chain, used: Size, name: Name, subspecies: Name) -> Size? {
  require used <= chain.size
  claim every at: Size {
    (result == at) == shows_old_subspecies(chain, used, at, name, subspecies)
  }

  last = try chain[..used].find_last_where(step => step.revision.gives(name, subspecies))
  lines = chain[last].revision.rules_for(name).filter(rule => rule.subspecies == subspecies)
  var current = Set.of(successors(lines))
  for at in last + 1..used {
    invariant every end: Name {
      current.has(end) == sends(chain, last, at, name, subspecies, end)
    }

    invariant every count in last + 1..at { not sends(chain, last, count, name, subspecies, name) }

    if current.has(name) { return none }
    current = chain[at].revision.successors_of(current)
  }

  if current.has(name) { none } else { last }
}

// Returns how many revisions one recorded name skips, if its record uses the first `used`.
pub fn skipped(chain: Chain, used: Size, name: Name, subspecies: Name?) -> Size {
  require used <= chain.size

  // It goes through none that it uses, unless it shows an old habit. Then it starts at the
  // earliest.
  claim result == used or shows_old_habit(chain, used, result, name, subspecies)
  claim every at in 0..used {
    if shows_old_habit(chain, used, at, name, subspecies) { result <= at }
  }

  by_name = find_old_name(chain, used, name) else used
  one = subspecies else return by_name
  min(by_name, find_old_subspecies(chain, used, name, one) else used)
}

pub proof fn skips_no_fewer(
  chain: Chain,
  earlier: Size,
  later: Size,
  name: Name,
  subspecies: Name?,
) {
  require earlier <= later <= chain.size
  claim skipped(chain, earlier, name, subspecies) <= skipped(chain, later, name, subspecies)

  prove every at in 0..earlier {
    if shows_old_habit(chain, later, at, name, subspecies) {
      shows_old_habit(chain, earlier, at, name, subspecies)
    }
  }
}

// Returns the first revision that a recorded name is followed through. Those that don't have the
// name would leave it as it is.
pub fn first_step(chain: Chain, used: Size, name: Name, subspecies: Name?) -> Size {
  require used <= chain.size
  spec unskipped = skipped(chain, used, name, subspecies)
  claim unskipped <= result <= chain.size
  claim every at in unskipped..result { not chain[at].revision.mentions(name) }
  claim result == chain.size or chain[result].revision.mentions(name)

  start = skipped(chain, used, name, subspecies)
  start + (chain[start..].find_where(step => step.revision.has(name)) else chain.size - start)
}

// No revision between the two lists has any of these names.
pub spec fn are_alike(chain: [Step], earlier: Int, later: Int, recorded: [Name]) -> Bool {
  0 <= earlier <= later <= chain.size and every at in earlier..later {
    every name in recorded { not chain[at].revision.mentions(name) }
  }
}

// Leaves out each list that's the same for these names as the one before it. Converting an undated
// record from every list would take quadratic time.
pub fn distinct_lists(chain: Chain, possible: Lists, recorded: [Name]) -> Lists {
  require possible.all(used => used <= chain.size)
  claim result[0] == possible[0]
  claim every kept in result { possible.has(kept) }
  claim every used in possible {
    any kept in result { are_alike(chain, kept, used, recorded) }
  }

  var found: Lists = [possible[0]]
  for at in 1..possible.size {
    invariant are_alike(chain, found[found.size - 1], possible[at - 1], recorded)
    invariant every used in possible[..at] {
      any kept in found { are_alike(chain, kept, used, recorded) }
    }

    between = chain[possible[at - 1]..possible[at]]
    if between.any(step => recorded.any(name => step.revision.has(name))) {
      found.push(possible[at])
    }
  }

  found
}

// Each recorded name is followed separately, from its own first revision, so that a range never
// rules one of them out.
fn resolve_from(
  chain: Chain,
  firsts: [Size],
  recorded: Candidates,
  subspecies: Name?,
  place: Place,
) -> Verdict {
  require firsts.size == recorded.size and firsts.all(first => first <= chain.size)

  // No species is added, and wherever the bird was seen, none goes against its recorded subspecies.
  claim every name in result.species {
    any at, start in recorded { may_end_as(chain[firsts[at]..], start, subspecies, name) }
  }

  // Nothing is guessed. Every species that fits stays, as one side of an either-or if need be.
  claim every at, start in recorded {
    spec steps = chain[firsts[at]..]
    every route: Route {
      if route.start == start and route.fits(steps, subspecies, place) {
        result.species.has(route.name_after(steps.size))
      }
    }
  }

  // It's just what the revisions leave of each recorded name, with no species twice.
  claim every name: Name {
    result.species.has(name) == any at, start in recorded {
      species_of(follow(chain[firsts[at]..], start, subspecies, place).end.forms).has(name)
    }
  }

  claim every at in 1..result.species.size { result.species[at - 1] < result.species[at] }

  // No name on any way is forgotten.
  claim every at, start in recorded {
    spec steps = chain[firsts[at]..]
    every way: [Form] {
      if follow(steps, start, subspecies, place).has_way(steps, way) {
        every form in way {
          result.species.has(form.species) or result.former_names.has(form.species)
        }
      }
    }
  }

  journeys = List.filled_by(recorded.size, at => {
    follow(chain[firsts[at]..], recorded[at], subspecies, place)
  })

  species = final_species(journeys)
  reason = reason_for(chain, recorded, journeys, species, place)
  by_side = List.filled_by(recorded.size, at => journeys[at].former_names(chain[firsts[at]..]))
  former_names = by_side.flat_map(own => own)

  prove every at, journey in journeys {
    every way: [Form] {
      if journey.has_way(chain[firsts[at]..], way) {
        every form in way { species.has(form.species) or by_side[at].has(form.species) }
      }
    }
  }

  prove every at, journey in journeys {
    every way: [Form] {
      if journey.has_way(chain[firsts[at]..], way) {
        every form in way { species.has(form.species) or former_names.has(form.species) }
      }
    }
  }

  Verdict { species, reason, former_names }
}

fn first_steps(chain: Chain, used: Size, recorded: [Name], subspecies: Name?) -> List<Size> {
  claim result.size == recorded.size
  claim every at, name in recorded { result[at] == first_step(chain, used, name, subspecies) }

  recorded.map(name => first_step(chain, used, name, subspecies))
}

fn any_overlap(groups: [List<Name>]) -> Bool {
  claim result == any at, group in groups {
    any earlier in 0..at {
      any name in group { groups[earlier].has(name) }
    }
  }

  var found = Set<Name>()
  for at, group in groups {
    invariant every name: Name {
      found.has(name) == any earlier in 0..at { groups[earlier].has(name) }
    }

    if group.any(name => found.has(name)) { return true }
    found.extend(group)
  }

  false
}

fn ends_without_ranges(chain: [Step], start: Name, subspecies: Name?) -> List<Name> {
  species_of(follow(chain, start, subspecies, places.unknown).end.forms)
}

// Whether, leaving ranges aside, two of the recorded names can end as the same species.
fn may_meet(chain: Chain, firsts: [Size], recorded: Candidates, subspecies: Name?) -> Bool {
  require firsts.size == recorded.size and firsts.all(first => first <= chain.size)
  claim result == any at in 0..recorded.size {
    any other in 0..at {
      any name in ends_without_ranges(chain[firsts[at]..], recorded[at], subspecies) {
        ends_without_ranges(chain[firsts[other]..], recorded[other], subspecies).has(name)
      }
    }
  }

  if recorded.size == 1 { return false }
  by_side = List.filled_by(recorded.size, at => {
    ends_without_ranges(chain[firsts[at]..], recorded[at], subspecies)
  })

  any_overlap(by_side)
}

// Converts a record that already uses the first `used` revisions.
pub fn resolve(
  chain: Chain,
  used: Size,
  recorded: Candidates,
  subspecies: Name?,
  place: Place,
) -> Verdict {
  // All that's claimed of `resolve_from` holds, of the revisions that each name doesn't skip.
  spec starts = first_steps(chain, used, recorded, subspecies)
  claim if may_meet(chain, starts, recorded, subspecies) {
    result == resolve_from(chain, starts, recorded, subspecies, places.unknown)
  } else {
    result == resolve_from(chain, starts, recorded, subspecies, place)
  }

  // A name that shows no old habit, and that no later revision has, stays as it is.
  claim every start in recorded {
    if are_alike(chain, used, chain.size, [start])
        and every at in 0..used { not shows_old_habit(chain, used, at, start, subspecies) } {
      result.species.has(start) and (recorded.size > 1 or result.species.size == 1)
    }
  }

  firsts = first_steps(chain, used, recorded, subspecies)
  if may_meet(chain, firsts, recorded, subspecies) {
    // A range could narrow the names to a species that they share.
    return resolve_from(chain, firsts, recorded, subspecies, places.unknown)
  }

  resolve_from(chain, firsts, recorded, subspecies, place)
}

spec fn Journey.after(self, count: Int) -> Bird {
  if 0 <= count < @before.size { @before[count] } else { @end }
}

spec fn Bird.is_within(self, other: Bird) -> Bool {
  every form in @forms { other.forms.has(form) }
}

proof fn step_only_narrows(step: Step, bird: Bird, wider: Bird, place: Place, later: [Step]) {
  require bird.is_within(wider)
  claim if step.apply(bird, place, later) returns here {
    if step.apply(wider, places.unknown, later) returns anywhere { here.is_within(anywhere) }
  }
}

// Whatever a bird may be after `count` revisions, it may also be without the ranges.
proof fn ranges_only_narrow(
  chain: [Step],
  count: Int,
  start: Name,
  subspecies: Name?,
  place: Place,
) {
  require 0 <= count <= chain.size
  claim if follow(chain, start, subspecies, place) returns here {
    if follow(chain, start, subspecies, places.unknown) returns anywhere {
      here.after(count).is_within(anywhere.after(count))
    }
  }

  if count > 0
      and follow(chain, start, subspecies, place) returns here
      and follow(chain, start, subspecies, places.unknown) returns anywhere {
    at = count - 1
    ranges_only_narrow(chain, at, start, subspecies, place)
    step_only_narrows(chain[at], here.before[at], anywhere.before[at], place, chain[at + 1..])
  }
}

// If all of the recorded names end as one species, each can end as that without the ranges too.
proof fn certain_names_meet(
  chain: Chain,
  firsts: [Size],
  recorded: Candidates,
  subspecies: Name?,
  place: Place,
) {
  require firsts.size == recorded.size > 1 and firsts.all(first => first <= chain.size)
  claim if resolve_from(chain, firsts, recorded, subspecies, place) returns verdict {
    if may_meet(chain, firsts, recorded, subspecies) returns meet {
      meet or verdict.species.size > 1
    }
  }

  if resolve_from(chain, firsts, recorded, subspecies, place) returns verdict
      and verdict.species.size == 1 {
    prove every at, start in recorded {
      if ends_without_ranges(chain[firsts[at]..], start, subspecies) returns ends {
        ends.has(verdict.species[0])
      }
    } by {
      ranges_only_narrow(chain[firsts[at]..], chain.size - firsts[at], start, subspecies, place)
      prove if follow(chain[firsts[at]..], start, subspecies, place) returns here {
        verdict.species.has(here.end.forms[0].species)
      }
    }
  }
}

// A range never makes an either-or recording certain. If one is, it would be the same anywhere.
pub proof fn no_range_settles_either_or(
  chain: Chain,
  used: Size,
  recorded: Candidates,
  subspecies: Name?,
  place: Place,
  elsewhere: Place,
) {
  require recorded.size > 1
  claim if resolve(chain, used, recorded, subspecies, place) returns here {
    if resolve(chain, used, recorded, subspecies, elsewhere) returns there {
      here.species.size > 1 or here == there
    }
  }

  if first_steps(chain, used, recorded, subspecies) returns firsts {
    certain_names_meet(chain, firsts, recorded, subspecies, place)
  }
}

proof fn stays_away(
  chain: [Step],
  at: Int,
  earlier: Int,
  later: Int,
  name: Name,
  subspecies: Name,
) {
  require at < earlier and are_alike(chain, earlier, later, [name])
  require not sends(chain, at, earlier, name, subspecies, name)
  claim every count in earlier..=later { not sends(chain, at, count, name, subspecies, name) }
  decreases later

  if earlier < later { stays_away(chain, at, earlier, later - 1, name, subspecies) }
}

pub proof fn starts_alike(chain: Chain, earlier: Size, later: Size, name: Name, subspecies: Name?) {
  require are_alike(chain, earlier, later, [name])
  claim first_step(chain, earlier, name, subspecies) == first_step(chain, later, name, subspecies)

  // Only a revision that has the name can give its subspecies, or lead back to it.
  if subspecies is some(one) {
    prove every at in earlier..later { not chain[at].revision.gives(name, one) }
    prove every at in 0..earlier {
      if shows_old_subspecies(chain, earlier, at, name, one) {
        shows_old_subspecies(chain, later, at, name, one)
      }
    } by {
      if shows_old_subspecies(chain, earlier, at, name, one) {
        stays_away(chain, at, earlier, later, name, one)
      }
    }
  }

  prove every at: Int {
    shows_old_habit(chain, earlier, at, name, subspecies)
      == shows_old_habit(chain, later, at, name, subspecies)
  }
}

proof fn resolves_alike(
  chain: Chain,
  earlier: Size,
  later: Size,
  recorded: Candidates,
  subspecies: Name?,
  place: Place,
) {
  require are_alike(chain, earlier, later, recorded)
  claim if resolve(chain, earlier, recorded, subspecies, place) returns one {
    if resolve(chain, later, recorded, subspecies, place) returns other { one == other }
  }

  // The list only matters for the revision that each name starts at.
  prove every start in recorded {
    first_step(chain, earlier, start, subspecies) == first_step(chain, later, start, subspecies)
  } by {
    starts_alike(chain, earlier, later, start, subspecies)
  }

  prove if first_steps(chain, earlier, recorded, subspecies) returns one {
    if first_steps(chain, later, recorded, subspecies) returns other { one == other }
  }
}

// Returns what a record becomes from the lists that it may be on, with the earliest list's first.
pub fn resolve_from_each(
  chain: Chain,
  possible: Lists,
  recorded: Candidates,
  subspecies: Name?,
  place: Place,
) -> List<Verdict> {
  claim result.size > 0 and result[0] == resolve(chain, possible[0], recorded, subspecies, place)
  claim every verdict in result {
    any used in possible { verdict == resolve(chain, used, recorded, subspecies, place) }
  }

  // Leaving out a list that's like another loses nothing.
  claim every used in possible {
    if resolve(chain, used, recorded, subspecies, place) returns verdict { result.has(verdict) }
  }

  distinct = distinct_lists(chain, possible, recorded)
  verdicts = distinct.map(used => resolve(chain, used, recorded, subspecies, place))
  prove every used in possible {
    every at, kept in distinct {
      if are_alike(chain, kept, used, recorded) {
        if resolve(chain, used, recorded, subspecies, place) returns verdict {
          verdicts[at] == verdict
        }
      }
    }
  } by {
    if are_alike(chain, kept, used, recorded) {
      resolves_alike(chain, kept, used, recorded, subspecies, place)
    }
  }

  verdicts
}

// The first `count` revisions end at this name, by any lines, from one of `starts`. A way may begin
// at any of them, since a name can come onto the list partway.
spec fn leads_to(chain: [Step], count: Int, starts: [Name], name: Name) -> Bool {
  0 < count <= chain.size and any before: Name {
    (starts.has(before) or leads_to(chain, count - 1, starts, before))
      and any rule in chain[count - 1].revision.rules_for(before) { rule.to == name }
  }
}

pub spec fn follows_from(chain: [Step], starts: [Name], name: Name) -> Bool {
  any count in 1..=chain.size { leads_to(chain, count, starts, name) }
}

// Returns each name that the revisions lead to from `starts`, whatever the subspecies or ranges,
// even if a later one takes it away. That includes a start that some revision leaves as it is.
pub fn names_following(chain: Chain, starts: [Name]) -> Set<Name> {
  claim every name: Name { result.has(name) == follows_from(chain, starts, name) }

  var found = Set<Name>(), current = Set<Name>()
  for at, step in chain {
    invariant every name: Name { current.has(name) == leads_to(chain, at, starts, name) }
    invariant every name: Name {
      found.has(name) == any count in 1..=at { leads_to(chain, count, starts, name) }
    }

    current.extend(starts)
    current = step.revision.successors_of(current)
    found.add_all(current)
  }

  found
}

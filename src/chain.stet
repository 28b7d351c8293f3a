// Follows one bird through the revisions, by subspecies first and by place second.
import ./names { Name }
import ./places { Place }
import ./ranges { Ranges }
import ./revisions { Revision, Rule, Rules, for_subspecies, successors }

// A revision, and the ranges of the species as it leaves them.
pub data Step { revision: Revision, ranges: Ranges }

pub type Chain = List<Step> where it.size > 0

// The species that a bird may be. If there are several, it's an either-or record.
pub type Candidates = List<Name> where it.size > 0

// One thing that a bird may be. `subspecies` has the recorded one first, and then any that lumps
// gave it on its way to this species.
data Form { species: Name, subspecies: List<Name> }

spec fn Form.is_recorded_as(self, species: Name, subspecies: Name?) -> Bool {
  @species == species and @subspecies.size <= 1 and @subspecies.first() == subspecies
}

spec fn Form.follows(self, before: Form, rule: Rule) -> Bool {
  @species == rule.to
    and if rule.new_subspecies is some(given) {
      @subspecies == before.subspecies + [given]
    } else {
      @subspecies == before.subspecies
    }
}

// What's known of a bird between two revisions. `subspecies` has the recorded one first, and then
// any that lumps have given it. `taken_names` are those that revisions have taken from it, even on
// a way that's ruled out later.
data Bird {
  species: Candidates,
  subspecies: List<Name>,
  taken_names: List<Name> = [],
  used_subspecies: Bool = false,
  used_range: Bool = false,
}

// A later revision names this subspecies, under this species or a successor.
spec fn comes_up(later: [Step], species: Name, subspecies: Name) -> Bool {
  later.size > 0 and any rule in later[0].revision.rules_for(species) {
    rule.subspecies == subspecies or comes_up(later[1..], rule.to, subspecies)
  }
}

// Of a species' rules, this is one that a bird of this subspecies may follow.
spec fn allows(subspecies: Name, rule: Rule, rules: [Rule], later: [Step]) -> Bool {
  opaque
  if any other in rules { other.subspecies == subspecies } { return rule.subspecies == subspecies }
  comes_up(later, rule.to, subspecies)
    or every other in rules { not comes_up(later, other.to, subspecies) }
}

// Each of these subspecies allows some line to this successor.
spec fn all_allow(subspecies: [Name], successor: Name, rules: [Rule], later: [Step]) -> Bool {
  every one in subspecies {
    any rule in rules { rule.to == successor and allows(one, rule, rules, later) }
  }
}

// This successor only goes against a subspecies if none suits both it and those before it.
spec fn heeds(subspecies: [Name], successor: Name, rules: [Rule], later: [Step]) -> Bool {
  if subspecies.is_empty() { return true }
  heeds(subspecies[..subspecies.size - 1], successor, rules, later)
    and if any rule in rules { all_allow(subspecies, rule.to, rules, later) } {
      all_allow(subspecies, successor, rules, later)
    }
}

// If a revision doesn't name the subspecies under these species, only their successors matter.
proof fn comes_up_next(later: [Step], at: Int, current: [Name], next: [Name], subspecies: Name) {
  require 0 <= at < later.size
  require every name in current {
    every rule in later[at].revision.rules_for(name) {
      rule.subspecies != subspecies and next.has(rule.to)
    }
  }

  require every after in next {
    any name in current {
      any rule in later[at].revision.rules_for(name) { rule.to == after }
    }
  }

  claim (any name in current { comes_up(later[at..], name, subspecies) })
    == any name in next { comes_up(later[at + 1..], name, subspecies) }
}

fn is_named_later(later: [Step], species: Name, subspecies: Name) -> Bool {
  claim result == comes_up(later, species, subspecies)

  var current: List<Name> = [species]
  for at, step in later {
    invariant comes_up(later, species, subspecies)
      == any name in current { comes_up(later[at..], name, subspecies) }

    rules = current.map(name => step.revision.rules_for(name))
    if rules.any(each => each.any(rule => rule.subspecies == subspecies)) { return true }
    next = successors(rules.flat_map(each => each))
    prove every name in current { rules.has(step.revision.rules_for(name)) }
    proof comes_up_next(later, at, current, next, subspecies)
    current = next
  }

  false
}

// A split may not name the bird's subspecies, though a later one does. That still shows which way
// the bird goes, and has to be asked before its place is.
fn rules_toward(rules: Rules, subspecies: Name, later: [Step]) -> Rules {
  claim every rule: Rule {
    result.has(rule) == (rules.has(rule) and allows(subspecies, rule, rules, later))
  }

  named = rules.filter(rule => rule.subspecies == subspecies)
  if not named.is_empty() { return named }
  leading = rules.filter(rule => is_named_later(later, rule.to, subspecies))
  if leading.is_empty() { rules } else { leading }
}

// Each subspecies in turn chooses among the successors that those before it leave.
fn choose_successors(rules: Rules, subspecies: [Name], later: [Step]) -> Candidates {
  claim every name in result {
    any rule in rules { rule.to == name }
  }

  claim every name in result { heeds(subspecies, name, rules, later) }
  claim if subspecies.size > 0 {
    every name in result {
      any rule in rules {
        rule.to == name and allows(subspecies[0], rule, rules, later)
      }
    }
  }

  claim every rule in rules {
    if all_allow(subspecies, rule.to, rules, later) { result.has(rule.to) }
  }

  var open = successors(rules)
  for at, one in subspecies {
    invariant every name in open { heeds(subspecies[..at], name, rules, later) }
    invariant every rule in rules {
      if all_allow(subspecies[..at], rule.to, rules, later) { open.has(rule.to) }
    }

    invariant if at > 0 {
      every name in open {
        any rule in rules {
          rule.to == name and allows(subspecies[0], rule, rules, later)
        }
      }
    }

    toward = rules_toward(rules, one, later)
    left = open.filter(name => toward.any(rule => rule.to == name))
    spec asked = subspecies[..at + 1]
    prove if at == 0 { left.has(toward[0].to) }
    prove asked[..asked.size - 1] == subspecies[..at]
    prove every name: Name {
      all_allow(asked, name, rules, later)
        == (all_allow(subspecies[..at], name, rules, later) and toward.any(rule => rule.to == name))
    }

    prove every rule in rules {
      if all_allow(asked, rule.to, rules, later) { left.has(rule.to) }
    }

    if not left.is_empty() { open = left }
    prove every name in open { heeds(asked, name, rules, later) } by {
      prove heeds(subspecies[..at], name, rules, later)
      prove if any rule in rules { all_allow(asked, rule.to, rules, later) } {
        all_allow(asked, name, rules, later)
      }
    }
  }

  open
}

fn choose_rules(rules: Rules, subspecies: [Name], later: [Step]) -> Rules {
  claim every rule in result { rules.has(rule) }
  claim every rule in result { heeds(subspecies, rule.to, rules, later) }
  claim if subspecies.size > 0 {
    every rule in result { allows(subspecies[0], rule, rules, later) }
  }

  claim every rule in rules {
    if every one in subspecies { allows(one, rule, rules, later) } { result.has(rule) }
  }

  chosen = choose_successors(rules, subspecies, later)
  open = rules.filter(rule => chosen.has(rule.to))
  prove every rule in rules {
    if every one in subspecies { allows(one, rule, rules, later) } { open.has(rule) }
  }

  prove if subspecies.size > 0 and any rule in rules { rule.subspecies == subspecies[0] } {
    any rule in open { rule.to == chosen[0] and rule.subspecies == subspecies[0] }
  }

  named = for_subspecies(open, subspecies) else return open
  prove rules.has(named[0]) and any one in subspecies { named[0].subspecies == one }
  prove every rule in open {
    if rule.subspecies == named[0].subspecies { named.has(rule) }
  }

  named
}

fn Step.chosen_rules(self, bird: Bird, later: [Step]) -> List<Rule> {
  claim every rule in result {
    any name in bird.species {
      choose_rules(@revision.rules_for(name), bird.subspecies, later).has(rule)
    }
  }

  claim every name in bird.species {
    every rule in choose_rules(@revision.rules_for(name), bird.subspecies, later) {
      result.has(rule)
    }
  }

  claim every name in bird.species {
    spec rules = @revision.rules_for(name)
    every rule in rules {
      if every one in bird.subspecies { allows(one, rule, rules, later) } { result.has(rule) }
    }
  }

  var chosen = List<Rule>()
  for name in bird.species {
    chosen.append(choose_rules(@revision.rules_for(name), bird.subspecies, later))
  }

  chosen
}

// A bird gets a new subspecies only if it would by every way that it may have come.
fn agreed_subspecies(rules: [Rule]) -> Name? {
  claim every given: Name {
    (result == given) == (rules.size > 0 and every rule in rules { rule.new_subspecies == given })
  }

  first = try rules.first()
  if rules.all(rule => rule.new_subspecies == first.new_subspecies) {
    first.new_subspecies
  } else {
    none
  }
}

fn Step.apply(self, bird: Bird, place: Place, later: [Step]) -> Bird {
  // A bird only ever becomes a successor of something that it may have been, by a line that its
  // first subspecies allows.
  claim every name in result.species {
    any before in bird.species {
      spec rules = @revision.rules_for(before)
      any rule in rules {
        rule.to == name
          and (bird.subspecies.is_empty() or allows(bird.subspecies[0], rule, rules, later))
      }
    }
  }

  // Wherever it was seen, it stays among the species that have its recorded subspecies.
  claim if bird.species.size == 1 and bird.subspecies.size > 0 {
    spec rules = @revision.rules_for(bird.species[0])
    if any rule in rules { rule.subspecies == bird.subspecies[0] } {
      every name in result.species {
        any rule in rules { rule.subspecies == bird.subspecies[0] and rule.to == name }
      }
    }
  }

  // Every successor is kept, unless it's out of range or one of the bird's subspecies rules it out.
  // The bird gains no subspecies that such a line doesn't give it.
  claim every before in bird.species {
    spec rules = @revision.rules_for(before)
    every rule in rules {
      if every one in bird.subspecies { allows(one, rule, rules, later) } {
        @ranges.fit(rule.to, place) is :outside
          or (result.species.has(rule.to) and every given in result.subspecies {
            bird.subspecies.has(given) or rule.new_subspecies == given
          })
      }
    }
  }

  // Of those that its subspecies leave, one that's out of range goes just if another is in range.
  claim every rule in @chosen_rules(bird, later) {
    result.species.has(rule.to)
      == (@ranges.fit(rule.to, place) is not :outside or every other in @chosen_rules(bird, later) {
        @ranges.fit(other.to, place) is not :inside
      })
  }

  // It keeps its subspecies, and gains one only if every line that it may have followed gives it.
  claim bird.subspecies.is_prefix_of(result.subspecies)
  claim every given in result.subspecies {
    bird.subspecies.has(given) or every rule in @chosen_rules(bird, later) {
      if result.species.has(rule.to) { rule.new_subspecies == given }
    }
  }

  every_successor = successors(bird.species.flat_map(name => @revision.rules_for(name)))
  chosen = @chosen_rules(bird, later)
  possible = successors(chosen)
  species = @ranges.narrow(possible, place)
  prove every rule in chosen { possible.has(rule.to) }
  prove every name in possible {
    any rule in chosen { rule.to == name }
  }

  var subspecies = copy bird.subspecies
  if agreed_subspecies(chosen.filter(rule => species.has(rule.to))) is some(given) {
    prove every rule in chosen {
      if species.has(rule.to) { rule.new_subspecies == given }
    }

    subspecies.push(given)
  }

  var taken_names = copy bird.taken_names
  taken_names.append(bird.species.filter(name => not every_successor.has(name)))
  Bird {
    taken_names,
    used_subspecies: bird.used_subspecies or possible.size < every_successor.size,
    used_range: bird.used_range or species.size < possible.size,
    species,
    subspecies,
  }
}

// The first `count` revisions lead from `start` to this form, by lines that the recorded subspecies
// allows and that heed each one from a lump on the way. No place or range comes into it.
spec fn may_become(chain: [Step], count: Int, start: Name, subspecies: Name?, form: Form) -> Bool {
  if not 0 < count <= chain.size { return form.is_recorded_as(start, subspecies) }
  any before: Form {
    spec rules = chain[count - 1].revision.rules_for(before.species)
    may_become(chain, count - 1, start, subspecies, before) and any rule in rules {
      form.follows(before, rule)
        and heeds(before.subspecies, rule.to, rules, chain[count..])
        and if subspecies is some(one) { allows(one, rule, rules, chain[count..]) }
    }
  }
}

spec fn may_end_as(chain: [Step], start: Name, subspecies: Name?, name: Name) -> Bool {
  any form: Form {
    form.species == name and may_become(chain, chain.size, start, subspecies, form)
  }
}

// A recorded name, and a line of each revision that the bird may have followed from it.
spec data Route { start: Name, lines: List<Rule> }

spec fn Route.name_after(self, count: Int) -> Name {
  if 0 < count <= @lines.size { @lines[count - 1].to } else { @start }
}

spec fn Route.gives(self, count: Int, subspecies: Name) -> Bool {
  any at, line in @lines { at < count and line.new_subspecies == subspecies }
}

// Nothing speaks against it: no range, nor the recorded subspecies, nor one from a lump on the way.
spec fn Route.fits(self, chain: [Step], subspecies: Name?, place: Place) -> Bool {
  @lines.size == chain.size and every at, line in @lines {
    spec rules = chain[at].revision.rules_for(@name_after(at))
    rules.has(line) and chain[at].ranges.fit(line.to, place) is not :outside and every one: Name {
      if subspecies == one or @gives(at, one) { allows(one, line, rules, chain[at + 1..]) }
    }
  }
}

// `before` has what was known of the bird as it came to each revision.
data Journey { before: List<Bird>, end: Bird }

fn follow(chain: Chain, species: Name, subspecies: Name?, place: Place) -> Journey {
  // It starts as what was recorded, and leaves out no revision.
  claim result.before.size == chain.size and result.before[0].species == [species]
  claim result.before[0].subspecies.size <= 1 and result.before[0].subspecies.first() == subspecies
  claim every at, step in chain {
    step.apply(result.before[at], place, chain[at + 1..])
      == if at + 1 < chain.size { result.before[at + 1] } else { result.end }
  }

  claim every name in result.end.species { may_end_as(chain, species, subspecies, name) }

  claim every route: Route {
    if route.start == species and route.fits(chain, subspecies, place) {
      result.end.species.has(route.name_after(chain.size))
    }
  }

  var bird = Bird { species: [species], subspecies: [] }, before = List<Bird>()
  if subspecies is some(recorded) { bird.subspecies.push(recorded) }
  before.reserve(chain.size)
  for at, step in chain {
    invariant every done in 0..at {
      chain[done].apply(before[done], place, chain[done + 1..])
        == if done + 1 < at { before[done + 1] } else { bird }
    }

    invariant if subspecies is some(one) { bird.subspecies.size > 0 and bird.subspecies[0] == one }
    invariant every route: Route {
      if route.start == species and route.fits(chain, subspecies, place) {
        bird.species.has(route.name_after(at))
          and every one in bird.subspecies { subspecies == one or route.gives(at, one) }
      }
    }

    next = step.apply(bird, place, chain[at + 1..])
    before.push(replace(edit bird, next))
  }

  Journey { before, end: bird }
}

// A way has a name for each version of the list. Each is one that the bird may still have been
// there, and follows from the one before by a line that its subspecies allows.
spec fn Journey.has_way(self, chain: Chain, way: [Name]) -> Bool {
  @before.size == chain.size
    and way.size == chain.size + 1
    and @end.species.has(way[chain.size])
    and every at, bird in @before {
      bird.species.has(way[at])
        and choose_rules(chain[at].revision.rules_for(way[at]), bird.subspecies, chain[at + 1..])
          .any(rule => rule.to == way[at + 1])
    }
}

// Returns those of the bird's species that this revision may turn into one of `ends`.
fn Step.leading_to(self, ends: [Name], bird: Bird, later: [Step]) -> List<Name> {
  claim every name in bird.species {
    every rule in choose_rules(@revision.rules_for(name), bird.subspecies, later) {
      if ends.has(rule.to) { result.has(name) }
    }
  }

  bird.species.filter(name => {
    choose_rules(@revision.rules_for(name), bird.subspecies, later).any(rule => ends.has(rule.to))
  })
}

// Returns the names that were taken from the bird, and the others on every way to a species that it
// ends as. This works backward, since a later revision may rule out a way that one leaves open.
fn Journey.former_names(self, chain: Chain) -> List<Name> {
  claim every way: [Name] {
    if @has_way(chain, way) {
      every name in way { result.has(name) or @end.species.has(name) }
    }
  }

  var found = copy @end.taken_names, open = copy @end.species
  for at, bird in reverse @before {
    invariant every name in open { found.has(name) or @end.species.has(name) }
    invariant every way: [Name] {
      if @has_way(chain, way) {
        open.has(way[at])
          and every later in at..way.size { found.has(way[later]) or @end.species.has(way[later]) }
      }
    }

    if bird.species.size > 1 {
      open = chain[at].leading_to(open, bird, chain[at + 1..])
    } else if open == bird.species {
      continue  // Most revisions leave most birds alone.
    } else {
      open = bird.species
    }

    found.append(open.filter(name => not @end.species.has(name) and not found.has(name)))
  }

  found
}

// How a sighting came to be one species, or why it's still several.
pub table Reason | label: Str {
  unchanged      | "unchanged"
  renamed        | "renamed or lumped"
  by_subspecies  | "by subspecies"
  by_range       | "by range"
  overlap        | "ranges overlap"
  out_of_range   | "outside every range"
  no_range       | "range not supplied"
  no_region      | "no region recorded"
  as_recorded    | "recorded as either-or"
}

// `former_names` are those that the sighting had on the way, and any that were taken from it.
pub data Verdict { species: Candidates, reason: Reason, former_names: List<Name> }

fn reason_for_doubt(final: Ranges, species: Candidates, place: Place) -> Reason {
  if place.region is none { return :no_region }
  if species.any(name => final.fit(name, place) is :unknown) { return :no_range }
  if species.any(name => final.fit(name, place) is :inside) { :overlap } else { :out_of_range }
}

fn reason_for(
  chain: Chain,
  recorded: Candidates,
  journeys: [Journey],
  species: Candidates,
  place: Place,
) -> Reason {
  if species.size > 1 and recorded.size > 1 {
    :as_recorded
  } else if species.size > 1 {
    reason_for_doubt(chain[chain.size - 1].ranges, species, place)
  } else if journeys.any(journey => journey.end.used_range) {
    :by_range
  } else if journeys.any(journey => journey.end.used_subspecies) {
    :by_subspecies
  } else if species == recorded {
    :unchanged
  } else {
    :renamed
  }
}

fn final_species(journeys: [Journey]) -> List<Name> {
  claim every name: Name {
    result.has(name) == any journey in journeys { journey.end.species.has(name) }
  }

  claim every at in 1..result.size { result[at - 1] < result[at] }

  var species = journeys.flat_map(journey => journey.end.species)
  species.sort()
  species.dedup()
  species
}

// Each recorded name is followed separately, so that a range never settles what the observer
// couldn't.
pub fn resolve(chain: Chain, recorded: Candidates, subspecies: Name?, place: Place) -> Verdict {
  // No species is added, and wherever the bird was seen, none goes against its recorded subspecies.
  claim every name in result.species {
    any start in recorded { may_end_as(chain, start, subspecies, name) }
  }

  // Nothing is guessed. Every species that fits stays, as one side of an either-or if need be.
  claim every route: Route {
    if recorded.has(route.start) and route.fits(chain, subspecies, place) {
      result.species.has(route.name_after(chain.size))
    }
  }

  // It's just what the revisions leave of each recorded name, with no species twice.
  claim every name: Name {
    result.species.has(name) == any start in recorded {
      follow(chain, start, subspecies, place).end.species.has(name)
    }
  }

  claim every at in 1..result.species.size { result.species[at - 1] < result.species[at] }

  // No name on any way is forgotten.
  claim every start in recorded {
    every way: [Name] {
      if follow(chain, start, subspecies, place).has_way(chain, way) {
        every name in way { result.species.has(name) or result.former_names.has(name) }
      }
    }
  }

  var journeys = List<Journey>()
  journeys.reserve(recorded.size)
  for name in recorded { journeys.push(follow(chain, name, subspecies, place)) }
  species = final_species(journeys)

  reason = reason_for(chain, recorded, journeys, species, place)
  former_names = journeys.flat_map(journey => journey.former_names(chain))

  prove every journey in journeys {
    every name in journey.former_names(chain) { former_names.has(name) }
  }

  prove every journey in journeys {
    every way: [Name] {
      if journey.has_way(chain, way) {
        every name in way { species.has(name) or former_names.has(name) }
      }
    }
  }

  Verdict { species, reason, former_names }
}

// Follows one recorded name through the revisions, and finds the names that it had on the way.
import ./bird { Bird, Form, advance, next_forms, species_of, step_only_narrows }
import ./chain { Step }
import ./names { Name }
import ./places { Place }
import ./revisions { Line }
import ./subspecies { allows, heeds }

// The first `count` revisions lead from `start` to this form, by lines that the recorded subspecies
// allows and that heed each one from a lump on the way. No place or range comes into it.
spec fn may_become(chain: [Step], count: Int, start: Name, subspecies: Name?, form: Form) -> Bool {
  if not 0 < count <= chain.size { return form.is_recorded_as(start, subspecies) }
  any before: Form {
    spec lines = chain[count - 1].revision.lines_from(before.species)
    may_become(chain, count - 1, start, subspecies, before) and any line in lines {
      form.follows(before, line)
        and heeds(before.subspecies, line.to, lines, chain[count..])
        and if subspecies is some(one) { allows(one, line, lines, chain[count..]) }
    }
  }
}

pub spec fn may_end_as(chain: [Step], start: Name, subspecies: Name?, name: Name) -> Bool {
  any form: Form {
    form.species == name and may_become(chain, chain.size, start, subspecies, form)
  }
}

// A recorded name, and a line of each revision that the bird may have followed from it.
pub spec data Route { start: Name, lines: List<Line> }

pub spec fn Route.name_after(self, count: Int) -> Name {
  if 0 < count <= @lines.size { @lines[count - 1].to } else { @start }
}

spec fn Route.gives(self, count: Int, subspecies: Name) -> Bool {
  any at, line in @lines { at < count and line.new_subspecies == subspecies }
}

// The form has the route's name after `count` revisions, and no subspecies from any other way.
spec fn Route.reaches(self, count: Int, subspecies: Name?, form: Form) -> Bool {
  form.species == @name_after(count)
    and every one in form.subspecies { subspecies == one or @gives(count, one) }
}

// Nothing speaks against it: no range, nor the recorded subspecies, nor one from a lump on the way.
pub spec fn Route.fits(self, chain: [Step], subspecies: Name?, place: Place) -> Bool {
  @lines.size == chain.size and every at, line in @lines {
    spec lines = chain[at].revision.lines_from(@name_after(at))
    lines.has(line) and chain[at].ranges.fit(line.to, place) is not :outside and every one: Name {
      if subspecies == one or @gives(at, one) { allows(one, line, lines, chain[at + 1..]) }
    }
  }
}

// `before` has what was known of the bird as it came to each revision.
pub data Journey { before: List<Bird>, end: Bird }

pub fn follow(chain: [Step], species: Name, subspecies: Name?, place: Place) -> Journey {
  // It starts as what was recorded, and leaves out no revision.
  spec first = result.before.first() else result.end
  claim result.before.size == chain.size and first.forms.size == 1
  claim first.forms[0].is_recorded_as(species, subspecies)
  claim every at, step in chain {
    advance(step, result.before[at], place, chain[at + 1..]) returns _
  }

  claim every at, step in chain {
    advance(step, result.before[at], place, chain[at + 1..])
      == if at + 1 < chain.size { result.before[at + 1] } else { result.end }
  }

  claim every form in result.end.forms { may_become(chain, chain.size, species, subspecies, form) }

  claim every route: Route {
    if route.start == species and route.fits(chain, subspecies, place) {
      any form in result.end.forms { form.species == route.name_after(chain.size) }
    }
  }

  var start = Form { species, subspecies: [] }
  if subspecies is some(recorded) { start.subspecies.push(recorded) }
  var bird = Bird { forms: [start] }, before = List<Bird>()
  before.reserve(chain.size)
  for at, step in chain {
    invariant every done in 0..at {
      advance(chain[done], before[done], place, chain[done + 1..]) returns _
    }

    invariant every done in 0..at {
      advance(chain[done], before[done], place, chain[done + 1..])
        == if done + 1 < at { before[done + 1] } else { bird }
    }

    invariant every form in bird.forms {
      if subspecies is some(one) { form.subspecies.size > 0 and form.subspecies[0] == one }
    }

    invariant every form in bird.forms { may_become(chain, at, species, subspecies, form) }
    invariant every route: Route {
      if route.start == species and route.fits(chain, subspecies, place) {
        any form in bird.forms { route.reaches(at, subspecies, form) }
      }
    }

    next = advance(step, bird, place, chain[at + 1..])
    prove every route: Route {
      if route.start == species and route.fits(chain, subspecies, place) {
        any form in next.forms { route.reaches(at + 1, subspecies, form) }
      }
    } by {
      prove every form in bird.forms {
        if route.reaches(at, subspecies, form) {
          any after in next.forms { after.follows(form, route.lines[at]) }
        }
      }

      prove every form in bird.forms {
        every after in next.forms {
          if route.reaches(at, subspecies, form) and after.follows(form, route.lines[at]) {
            route.reaches(at + 1, subspecies, after)
          }
        }
      }
    }

    before.push(replace(edit bird, next))
  }

  Journey { before, end: bird }
}

// A way has a form for each version of the list. Each is one that the bird may still have been
// there, and follows from the one before by a line that its subspecies allow.
pub spec fn Journey.has_way(self, chain: [Step], way: [Form]) -> Bool {
  @before.size == chain.size
    and way.size == chain.size + 1
    and @end.forms.has(way[chain.size])
    and every at, bird in @before {
      bird.forms.has(way[at]) and next_forms(chain[at], way[at], chain[at + 1..]).has(way[at + 1])
    }
}

// Returns those of the bird's forms that this revision may turn into one of `ends`.
fn forms_leading_to(step: Step, ends: [Form], bird: Bird, later: [Step]) -> List<Form> {
  claim every form in bird.forms {
    every next in next_forms(step, form, later) {
      if ends.has(next) { result.has(form) }
    }
  }

  if bird.forms.size == 1 { return bird.forms }  // Every way goes through it.
  bird.forms.filter(form => next_forms(step, form, later).any(next => ends.has(next)))
}

// Returns the names that were taken from the bird, and the others on every way to a species that it
// ends as. This works backward, since a later revision may rule out a way that one leaves open.
pub fn Journey.former_names(self, chain: [Step]) -> List<Name> {
  claim every way: [Form] {
    if @has_way(chain, way) {
      every form in way {
        result.has(form.species) or species_of(@end.forms).has(form.species)
      }
    }
  }

  final = species_of(@end.forms)
  var found = copy @end.taken_names, open: List<Form> = copy @end.forms
  for at, bird in reverse @before {
    invariant every way: [Form] {
      if @has_way(chain, way) {
        open.has(way[at]) and every later in at..way.size {
          found.has(way[later].species) or final.has(way[later].species)
        }
      }
    }

    open = forms_leading_to(chain[at], open, bird, chain[at + 1..])
    for form in open {
      if not final.has(form.species) { found.push_unique(form.species) }
    }
  }

  found
}

spec fn Journey.after(self, count: Int) -> Bird {
  if 0 <= count < @before.size { @before[count] } else { @end }
}

// Whatever a bird may be after `count` revisions, it may also be without the ranges.
pub proof fn ranges_only_narrow(
  chain: [Step],
  count: Int,
  start: Name,
  subspecies: Name?,
  place: Place,
) {
  require 0 <= count <= chain.size
  claim if follow(chain, start, subspecies, place) returns here {
    if follow(chain, start, subspecies, places.unknown) returns anywhere {
      here.after(count).is_within(anywhere.after(count))
    }
  }

  if count > 0
      and follow(chain, start, subspecies, place) returns here
      and follow(chain, start, subspecies, places.unknown) returns anywhere {
    at = count - 1
    ranges_only_narrow(chain, at, start, subspecies, place)
    step_only_narrows(chain[at], here.before[at], anywhere.before[at], place, chain[at + 1..])
  }
}

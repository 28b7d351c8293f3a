// Takes a bird through one revision, by its subspecies first and by its place second.
import ./chain { Step }
import ./names { Name }
import ./places { Place }
import ./revisions { Line, successors }
import ./subspecies { allows, choose_lines, heeds }

// One thing that a bird may be. `subspecies` has the recorded one first, and then any that lumps
// gave it on its way to this species.
pub data Form { species: Name, subspecies: List<Name> }

pub spec fn Form.is_recorded_as(self, species: Name, subspecies: Name?) -> Bool {
  @species == species and @subspecies.size <= 1 and @subspecies.first() == subspecies
}

pub spec fn Form.follows(self, before: Form, line: Line) -> Bool {
  @species == line.to
    and if line.new_subspecies is some(given) and not before.subspecies.has(given) {
      @subspecies == before.subspecies + [given]
    } else {
      @subspecies == before.subspecies
    }
}

fn Form.along(self, line: Line) -> Form {
  claim result.follows(self, line)

  var subspecies = copy @subspecies
  if line.new_subspecies is some(given) { subspecies.push_unique(given) }
  Form { species: line.to, subspecies }
}

// Returns each species once.
pub fn species_of(forms: [Form]) -> List<Name> {
  claim every name: Name {
    result.has(name) == any form in forms { form.species == name }
  }

  var found = List<Name>()
  for form in forms { found.push_unique(form.species) }
  found
}

type Forms = List<Form> where it.size > 0

// What's known of a bird between two revisions. `taken_names` are those that revisions have taken
// from it, even on a way that's ruled out later.
pub data Bird {
  forms: Forms,
  taken_names: List<Name> = [],
  used_subspecies: Bool = false,
  used_range: Bool = false,
}

// `found` has what the form becomes by every line that none of its subspecies rules out.
spec fn has_all_successors(step: Step, found: [Form], form: Form, later: [Step]) -> Bool {
  spec lines = step.revision.lines_from(form.species)
  every line in lines {
    if every one in form.subspecies { allows(one, line, lines, later) } {
      any next in found { next.follows(form, line) }
    }
  }
}

// Returns what one form may become, wherever the bird was seen.
pub fn next_forms(step: Step, form: Form, later: [Step]) -> List<Form> {
  // It only follows lines that heed its subspecies.
  spec lines = step.revision.lines_from(form.species)
  claim every next in result {
    any line in lines {
      next.follows(form, line)
        and heeds(form.subspecies, line.to, lines, later)
        and (form.subspecies.is_empty() or allows(form.subspecies[0], line, lines, later))
    }
  }

  claim has_all_successors(step, result, form, later)

  choose_lines(step.revision.lines_from(form.species), form.subspecies, later)
    .map(line => form.along(line))
}

fn possible_forms(step: Step, bird: Bird, later: [Step]) -> List<Form> {
  claim every next: Form {
    result.has(next) == any form in bird.forms { next_forms(step, form, later).has(next) }
  }

  claim every form in bird.forms { has_all_successors(step, result, form, later) }

  var possible = List<Form>()
  for form in bird.forms {
    own = next_forms(step, form, later)
    for next in own { possible.push_unique(next) }
    prove every next in own { possible.has(next) }
  }

  possible
}

pub fn advance(step: Step, bird: Bird, place: Place, later: [Step]) -> Bird {
  // A bird only becomes what its subspecies leave, wherever it was seen.
  claim every form in result.forms { possible_forms(step, bird, later).has(form) }

  // It keeps every successor that's neither out of range nor ruled out by a subspecies.
  claim every form in bird.forms {
    spec lines = step.revision.lines_from(form.species)
    every line in lines {
      if every one in form.subspecies { allows(one, line, lines, later) } {
        step.ranges.fit(line.to, place) is :outside
          or any next in result.forms { next.follows(form, line) }
      }
    }
  }

  // One that's out of range goes just if another is in range.
  claim every form in possible_forms(step, bird, later) {
    result.forms.has(form)
      == (step.ranges.fit(form.species, place) is not :outside
        or every other in possible_forms(step, bird, later) {
          step.ranges.fit(other.species, place) is not :inside
        })
  }

  every_successor = successors(bird.forms.flat_map(form => step.revision.lines_from(form.species)))
  forms = possible_forms(step, bird, later)
  possible = species_of(forms)
  species = step.ranges.narrow(possible, place)
  kept = forms.filter(form => species.has(form.species))
  prove every form in forms { possible.has(form.species) }

  var taken_names = copy bird.taken_names
  for form in bird.forms {
    if not every_successor.has(form.species) { taken_names.push_unique(form.species) }
  }

  Bird {
    forms: kept,
    taken_names,
    used_subspecies: bird.used_subspecies or possible.size < every_successor.size,
    used_range: bird.used_range or species.size < possible.size,
  }
}

pub spec fn Bird.is_within(self, other: Bird) -> Bool {
  every form in @forms { other.forms.has(form) }
}

pub proof fn step_only_narrows(step: Step, bird: Bird, wider: Bird, place: Place, later: [Step]) {
  require bird.is_within(wider)
  claim if advance(step, bird, place, later) returns here {
    if advance(step, wider, places.unknown, later) returns anywhere { here.is_within(anywhere) }
  }
}

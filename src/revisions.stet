// One revision of the species list: which names become which.
import ./names { Name, Spellings }
import ./sheet { BadRow, BadSheet, Problem, Row }

// One line of a revision. Birds of the old species, or just of one `subspecies`, may become `to`.
// In a lump, `new_subspecies` says what they are within `to`, so that a later split can undo it.
pub data Rule { to: Name, subspecies: Name? = none, new_subspecies: Name? = none, line: Int = 0 }

pub type Rules = List<Rule> where it.size > 0

// `new_names` are those under `to`, so that looking for one takes no longer in a long revision.
pub type Revision { pub readonly by_old_name: Map<Name, Rules>, new_names: Set<Name> }
  claim every name: Name { @new_names.has(name) == is_under_to(@by_old_name, name) }

spec fn is_under_to(by_old_name: Map<Name, Rules>, name: Name) -> Bool {
  any _, rules in by_old_name {
    any rule in rules { rule.to == name }
  }
}

fn Revision.new(take by_old_name: Map<Name, Rules>) -> Revision {
  var new_names = Set<Name>()
  for _, rules in by_old_name { new_names.extend(successors(rules)) }
  Revision { by_old_name, new_names }
}

// A species that the revision doesn't mention stays as it is.
pub fn Revision.rules_for(self, species: Name) -> Rules {
  claim if @by_old_name.get(species) is some(listed) {
    result == listed
  } else {
    result == [Rule { to: species }]
  }

  @by_old_name.get(species) else [Rule { to: species }]
}

// Returns the species that the rules lead to, each once.
pub fn successors(rules: [Rule]) -> List<Name> {
  claim every name: Name { result.has(name) == rules.any(rule => rule.to == name) }
  claim every name in result { result.count(other => other == name) == 1 }

  var found = List<Name>()
  for rule in rules { found.push_unique(rule.to) }
  found
}

// Returns all that these species may become.
pub fn Revision.successors_of(self, species: Set<Name>) -> Set<Name> {
  claim every name: Name {
    result.has(name) == any before in species {
      any rule in @rules_for(before) { rule.to == name }
    }
  }

  var found = Set<Name>()
  for before in species { found.extend(successors(@rules_for(before))) }
  found
}

pub spec fn Revision.mentions(self, name: Name) -> Bool {
  any from, rules in @by_old_name {
    from == name or any rule in rules { rule.to == name }
  }
}

pub fn Revision.has(self, name: Name) -> Bool {
  claim result == @mentions(name)

  @by_old_name.has(name) or @new_names.has(name)
}

pub fn Revision.removes(self, name: Name) -> Bool {
  claim result == (@by_old_name.has(name) and not is_under_to(@by_old_name, name))

  @by_old_name.has(name) and not @new_names.has(name)
}

// Whether a line from this name gives the subspecies.
pub fn Revision.gives(self, name: Name, subspecies: Name) -> Bool {
  claim result == any rule in @rules_for(name) { rule.subspecies == subspecies }

  @by_old_name.get(name) is some(rules) and rules.any(rule => rule.subspecies == subspecies)
}

// Returns the species on either side.
pub fn Revision.species(self) -> Set<Name> {
  claim every name: Name { result.has(name) == @mentions(name) }

  var found = Set<Name>()
  for from, rules in @by_old_name {
    _ = found.add(from)
    found.extend(successors(rules))
  }

  found
}

// Returns the species that a line leads from to another name, or to from another.
pub fn Revision.changed(self) -> Set<Name> {
  var found = Set<Name>()
  for from, rules in @by_old_name {
    for rule in rules {
      if rule.to != from { found.extend([from, rule.to]) }
    }
  }

  found
}

// Updates the set of names that have gone from the list. A later revision can bring one back.
pub fn Revision.update_retired(self, edit retired: Set<Name>) {
  for name, _ in @by_old_name { _ = retired.add(name) }
  for _, rules in @by_old_name {
    for rule in rules { _ = retired.swap_remove(rule.to) }
  }
}

// `retired` has the names that earlier revisions took off the list.
pub fn parse(text: Str, retired: Set<Name>, edit spellings: Spellings) -> Revision {
  sheet.refuse_other_columns(text, ["from", "to", "subspecies", "new_subspecies"])
  var by_old_name = Map<Name, Rules>()
  sheet.each_row(text, ["from", "to"], row => {
    from = spellings.learn(one_species(row, "from"))
    if retired.has(from) {
      fail BadRow {
        message: "an earlier revision took {row.get("from")} off the list. Are they in order?",
      }
    }

    rule = Rule {
      to: spellings.prefer(one_species(row, "to")),
      subspecies: names.optional_key(row.get("subspecies")),
      new_subspecies: names.optional_key(row.get("new_subspecies")),
      line: row.line,
    }

    if edit by_old_name.get(from) is some(rules) {
      rules.push(rule)
    } else {
      by_old_name[from] = [rule]
    }
  })

  problems = by_old_name.filter_map((from, rules) => unfinished_split(spellings.of(from), rules))
  if not problems.is_empty() { fail BadSheet { problems } }
  Revision(by_old_name)
}

// A lone line that moves one subspecies would otherwise take the whole species with it.
fn unfinished_split(species: Str, rules: Rules) -> Problem? {
  if successors(rules).size > 1 or rules.any(rule => rule.subspecies is none) { return none }
  Problem {
    line: rules[0].line,
    message: "add a line with no subspecies, to say what the rest of {species} becomes",
  }
}

// Reads a cell that names a single species.
pub fn one_species(row: Row, column: Str) -> Text {
  written = row.filled(column)
  if names.key(written).is_empty() { fail BadRow { message: "{column} is empty" } }
  if written.has('|') {
    fail BadRow { message: "{column} has a |. Give each species its own line" }
  }

  written
}

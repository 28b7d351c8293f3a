// One revision of the species list: which names become which.
import ./names { Name, Spellings }
import ./sheet { BadRow, BadSheet, Problem }

// One line of a revision. Birds of the old species, or just of one `subspecies`, may become `to`.
// In a lump, `new_subspecies` says what they are within `to`, so that a later split can undo it.
// `number` says where it is in its file.
pub data Line { to: Name, subspecies: Name? = none, new_subspecies: Name? = none, number: Int = 0 }

pub type Lines = List<Line> where it.size > 0

// `new_names` are those under `to`, so that looking for one takes no longer in a long revision.
pub type Revision { pub readonly by_old_name: Map<Name, Lines>, new_names: Set<Name> }
  claim every name: Name { @new_names.has(name) == is_under_to(@by_old_name, name) }

spec fn is_under_to(by_old_name: Map<Name, Lines>, name: Name) -> Bool {
  any _, lines in by_old_name {
    any line in lines { line.to == name }
  }
}

fn Revision.new(take by_old_name: Map<Name, Lines>) -> Revision {
  var new_names = Set<Name>()
  for _, lines in by_old_name { new_names.extend(successors(lines)) }
  Revision { by_old_name, new_names }
}

// A species that the revision doesn't mention stays as it is.
pub fn Revision.lines_from(self, species: Name) -> Lines {
  claim if @by_old_name.get(species) is some(own) {
    result == own
  } else {
    result == [Line { to: species }]
  }

  @by_old_name.get(species) else [Line { to: species }]
}

// Returns the species that the lines lead to, each once.
pub fn successors(lines: [Line]) -> List<Name> {
  claim every name: Name { result.has(name) == lines.any(line => line.to == name) }
  claim every name in result { result.count(other => other == name) == 1 }

  var found = List<Name>()
  for line in lines { found.push_unique(line.to) }
  found
}

// Returns all that these species may become.
pub fn Revision.successors_of(self, species: Set<Name>) -> Set<Name> {
  claim every name: Name {
    result.has(name) == any before in species {
      any line in @lines_from(before) { line.to == name }
    }
  }

  var found = Set<Name>()
  for before in species { found.extend(successors(@lines_from(before))) }
  found
}

pub spec fn Revision.mentions(self, name: Name) -> Bool {
  any from, lines in @by_old_name {
    from == name or any line in lines { line.to == name }
  }
}

pub fn Revision.has(self, name: Name) -> Bool {
  claim result == @mentions(name)

  @by_old_name.has(name) or @new_names.has(name)
}

pub fn Revision.removes(self, name: Name) -> Bool {
  claim result == (@by_old_name.has(name) and not is_under_to(@by_old_name, name))

  @by_old_name.has(name) and not @new_names.has(name)
}

// Whether a line from this name gives the subspecies.
pub fn Revision.gives(self, name: Name, subspecies: Name) -> Bool {
  claim result == any line in @lines_from(name) { line.subspecies == subspecies }

  @by_old_name.get(name) is some(lines) and lines.any(line => line.subspecies == subspecies)
}

// Returns the species on either side.
pub fn Revision.species(self) -> Set<Name> {
  claim every name: Name { result.has(name) == @mentions(name) }

  var found = @new_names
  for from, _ in @by_old_name { _ = found.add(from) }
  found
}

// Returns the species that a line leads from to another name, or to from another.
pub fn Revision.changed(self) -> Set<Name> {
  var found = Set<Name>()
  for from, lines in @by_old_name {
    for line in lines {
      if line.to != from { found.extend([from, line.to]) }
    }
  }

  found
}

// Updates the set of names that have gone from the list. A later revision can bring one back.
pub fn Revision.update_retired(self, edit retired: Set<Name>) {
  for name, _ in @by_old_name { _ = retired.add(name) }
  for name in @new_names { _ = retired.swap_remove(name) }
}

// `retired` has the names that earlier revisions took off the list.
pub fn parse(text: Str, retired: Set<Name>, edit spellings: Spellings) -> Revision {
  sheet.refuse_other_columns(text, ["from", "to", "subspecies", "new_subspecies"])
  var by_old_name = Map<Name, Lines>()
  sheet.each_row(text, ["from", "to"], row => {
    from = spellings.learn(names.one_species(row, "from"))
    if retired.has(from) {
      fail BadRow {
        message: "an earlier revision took {row.get("from")} off the list. Are they in order?",
      }
    }

    line = Line {
      to: spellings.prefer(names.one_species(row, "to")),
      subspecies: names.optional_key(row.get("subspecies")),
      new_subspecies: names.optional_key(row.get("new_subspecies")),
      number: row.line_number,
    }

    if edit by_old_name.get(from) is some(lines) {
      lines.push(line)
    } else {
      by_old_name[from] = [line]
    }
  })

  problems = by_old_name.filter_map((from, lines) => unfinished_split(spellings.of(from), lines))
  if not problems.is_empty() { fail BadSheet { problems } }
  Revision(by_old_name)
}

// A lone line that moves one subspecies would otherwise take the whole species with it.
fn unfinished_split(species: Str, lines: Lines) -> Problem? {
  if successors(lines).size > 1 or lines.any(line => line.subspecies is none) { return none }
  Problem {
    line_number: lines[0].number,
    message: "add a line with no subspecies, to say what the rest of {species} becomes",
  }
}

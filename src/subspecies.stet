// Which lines of a revision a bird may follow, given its subspecies.
import ./chain { Step }
import ./names { Candidates, Name }
import ./revisions { Line, Lines, successors }

// A later revision names this subspecies, under this species or a successor.
spec fn comes_up(later: [Step], species: Name, subspecies: Name) -> Bool {
  later.size > 0 and any line in later[0].revision.lines_from(species) {
    line.subspecies == subspecies or comes_up(later[1..], line.to, subspecies)
  }
}

// Of a species' lines, this is one that a bird of this subspecies may follow.
pub spec fn allows(subspecies: Name, line: Line, lines: [Line], later: [Step]) -> Bool {
  opaque
  if any other in lines { other.subspecies == subspecies } { return line.subspecies == subspecies }
  comes_up(later, line.to, subspecies)
    or every other in lines { not comes_up(later, other.to, subspecies) }
}

// Each of these subspecies allows some line to this successor.
spec fn all_allow(subspecies: [Name], successor: Name, lines: [Line], later: [Step]) -> Bool {
  every one in subspecies {
    any line in lines { line.to == successor and allows(one, line, lines, later) }
  }
}

// This successor only goes against a subspecies if none suits both it and those before it.
pub spec fn heeds(subspecies: [Name], successor: Name, lines: [Line], later: [Step]) -> Bool {
  if subspecies.is_empty() { return true }
  heeds(subspecies[..subspecies.size - 1], successor, lines, later)
    and if any line in lines { all_allow(subspecies, line.to, lines, later) } {
      all_allow(subspecies, successor, lines, later)
    }
}

// If a revision doesn't name the subspecies under these species, only their successors matter.
proof fn comes_up_next(later: [Step], at: Int, current: [Name], next: [Name], subspecies: Name) {
  require 0 <= at < later.size
  require every name in current {
    every line in later[at].revision.lines_from(name) {
      line.subspecies != subspecies and next.has(line.to)
    }
  }

  require every after in next {
    any name in current {
      any line in later[at].revision.lines_from(name) { line.to == after }
    }
  }

  claim (any name in current { comes_up(later[at..], name, subspecies) })
    == any name in next { comes_up(later[at + 1..], name, subspecies) }
}

fn is_named_later(later: [Step], species: Name, subspecies: Name) -> Bool {
  claim result == comes_up(later, species, subspecies)

  var current: List<Name> = [species]
  for at, step in later {
    invariant comes_up(later, species, subspecies)
      == any name in current { comes_up(later[at..], name, subspecies) }

    lines = current.map(name => step.revision.lines_from(name))
    if lines.any(each => each.any(line => line.subspecies == subspecies)) { return true }
    next = successors(lines.flat_map(each => each))
    proof comes_up_next(later, at, current, next, subspecies)
    current = next
  }

  false
}

// A split may not name the bird's subspecies, though a later one does. That still shows which way
// the bird goes, and has to be asked before its place is.
fn lines_toward(lines: Lines, subspecies: Name, later: [Step]) -> Lines {
  claim every line: Line {
    result.has(line) == (lines.has(line) and allows(subspecies, line, lines, later))
  }

  named = lines.filter(line => line.subspecies == subspecies)
  if not named.is_empty() { return named }

  // Most revisions don't split most birds, and looking ahead at each would take quadratic time.
  if lines.all(line => line.to == lines[0].to) { return lines }
  leading = lines.filter(line => is_named_later(later, line.to, subspecies))
  if leading.is_empty() { lines } else { leading }
}

// Each subspecies in turn chooses among the successors that those before it leave.
fn choose_successors(lines: Lines, subspecies: [Name], later: [Step]) -> Candidates {
  claim every name in result {
    any line in lines { line.to == name }
  }

  claim every name in result { heeds(subspecies, name, lines, later) }
  claim if subspecies.size > 0 {
    every name in result {
      any line in lines {
        line.to == name and allows(subspecies[0], line, lines, later)
      }
    }
  }

  claim every line in lines {
    if all_allow(subspecies, line.to, lines, later) { result.has(line.to) }
  }

  var open = successors(lines)
  for at, one in subspecies {
    invariant every name in open { heeds(subspecies[..at], name, lines, later) }
    invariant every line in lines {
      if all_allow(subspecies[..at], line.to, lines, later) { open.has(line.to) }
    }

    invariant if at > 0 {
      every name in open {
        any line in lines {
          line.to == name and allows(subspecies[0], line, lines, later)
        }
      }
    }

    toward = lines_toward(lines, one, later)
    left = open.filter(name => toward.any(line => line.to == name))
    spec asked = subspecies[..at + 1]
    prove every name: Name {
      all_allow(asked, name, lines, later)
        == (all_allow(subspecies[..at], name, lines, later) and toward.any(line => line.to == name))
    }

    if not left.is_empty() { open = left }
    prove every name in open { heeds(asked, name, lines, later) }
  }

  open
}

// Returns the lines for the first of the bird's subspecies that any of them names.
fn for_subspecies(lines: Lines, subspecies: [Name]) -> Lines? {
  claim (result is none) == every name in subspecies {
    every line in lines { line.subspecies != name }
  }

  claim if result is some(named) {
    every line in named { lines.has(line) }
  }

  claim if result is some(named) {
    any name in subspecies { named == lines.filter(line => line.subspecies == name) }
  }

  claim if subspecies.size > 0 and lines.any(line => line.subspecies == subspecies[0]) {
    result == lines.filter(line => line.subspecies == subspecies[0])
  }

  for name in subspecies {
    named = lines.filter(line => line.subspecies == name)
    if not named.is_empty() { return named }
  }

  none
}

// Several lines may lead to one successor, and give different subspecies, so the line matters too.
pub fn choose_lines(lines: Lines, subspecies: [Name], later: [Step]) -> Lines {
  claim every line in result { lines.has(line) }
  claim every line in result { heeds(subspecies, line.to, lines, later) }
  claim if subspecies.size > 0 {
    every line in result { allows(subspecies[0], line, lines, later) }
  }

  claim every line in lines {
    if every one in subspecies { allows(one, line, lines, later) } { result.has(line) }
  }

  chosen = choose_successors(lines, subspecies, later)
  open = lines.filter(line => chosen.has(line.to))
  prove every line in lines {
    if every one in subspecies { allows(one, line, lines, later) } { open.has(line) }
  }

  prove if subspecies.size > 0 and any line in lines { line.subspecies == subspecies[0] } {
    any line in open { line.to == chosen[0] and line.subspecies == subspecies[0] }
  }

  named = for_subspecies(open, subspecies) else return open
  prove lines.has(named[0]) and any one in subspecies { named[0].subspecies == one }
  prove every line in open {
    if line.subspecies == named[0].subspecies { named.has(line) }
  }

  named
}

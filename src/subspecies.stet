// Which lines of a revision a bird may follow, given its subspecies.
import ./chain { Step }
import ./names { Candidates, Name }
import ./revisions { Rule, Rules, successors }

// A later revision names this subspecies, under this species or a successor.
spec fn comes_up(later: [Step], species: Name, subspecies: Name) -> Bool {
  later.size > 0 and any rule in later[0].revision.rules_for(species) {
    rule.subspecies == subspecies or comes_up(later[1..], rule.to, subspecies)
  }
}

// Of a species' rules, this is one that a bird of this subspecies may follow.
pub spec fn allows(subspecies: Name, rule: Rule, rules: [Rule], later: [Step]) -> Bool {
  opaque
  if any other in rules { other.subspecies == subspecies } { return rule.subspecies == subspecies }
  comes_up(later, rule.to, subspecies)
    or every other in rules { not comes_up(later, other.to, subspecies) }
}

// Each of these subspecies allows some line to this successor.
spec fn all_allow(subspecies: [Name], successor: Name, rules: [Rule], later: [Step]) -> Bool {
  every one in subspecies {
    any rule in rules { rule.to == successor and allows(one, rule, rules, later) }
  }
}

// This successor only goes against a subspecies if none suits both it and those before it.
pub spec fn heeds(subspecies: [Name], successor: Name, rules: [Rule], later: [Step]) -> Bool {
  if subspecies.is_empty() { return true }
  heeds(subspecies[..subspecies.size - 1], successor, rules, later)
    and if any rule in rules { all_allow(subspecies, rule.to, rules, later) } {
      all_allow(subspecies, successor, rules, later)
    }
}

// If a revision doesn't name the subspecies under these species, only their successors matter.
proof fn comes_up_next(later: [Step], at: Int, current: [Name], next: [Name], subspecies: Name) {
  require 0 <= at < later.size
  require every name in current {
    every rule in later[at].revision.rules_for(name) {
      rule.subspecies != subspecies and next.has(rule.to)
    }
  }

  require every after in next {
    any name in current {
      any rule in later[at].revision.rules_for(name) { rule.to == after }
    }
  }

  claim (any name in current { comes_up(later[at..], name, subspecies) })
    == any name in next { comes_up(later[at + 1..], name, subspecies) }
}

fn is_named_later(later: [Step], species: Name, subspecies: Name) -> Bool {
  claim result == comes_up(later, species, subspecies)

  var current: List<Name> = [species]
  for at, step in later {
    invariant comes_up(later, species, subspecies)
      == any name in current { comes_up(later[at..], name, subspecies) }

    rules = current.map(name => step.revision.rules_for(name))
    if rules.any(each => each.any(rule => rule.subspecies == subspecies)) { return true }
    next = successors(rules.flat_map(each => each))
    proof comes_up_next(later, at, current, next, subspecies)
    current = next
  }

  false
}

// A split may not name the bird's subspecies, though a later one does. That still shows which way
// the bird goes, and has to be asked before its place is.
fn rules_toward(rules: Rules, subspecies: Name, later: [Step]) -> Rules {
  claim every rule: Rule {
    result.has(rule) == (rules.has(rule) and allows(subspecies, rule, rules, later))
  }

  named = rules.filter(rule => rule.subspecies == subspecies)
  if not named.is_empty() { return named }

  // Most revisions don't split most birds, and looking ahead at each would take quadratic time.
  if rules.all(rule => rule.to == rules[0].to) { return rules }
  leading = rules.filter(rule => is_named_later(later, rule.to, subspecies))
  if leading.is_empty() { rules } else { leading }
}

// Each subspecies in turn chooses among the successors that those before it leave.
fn choose_successors(rules: Rules, subspecies: [Name], later: [Step]) -> Candidates {
  claim every name in result {
    any rule in rules { rule.to == name }
  }

  claim every name in result { heeds(subspecies, name, rules, later) }
  claim if subspecies.size > 0 {
    every name in result {
      any rule in rules {
        rule.to == name and allows(subspecies[0], rule, rules, later)
      }
    }
  }

  claim every rule in rules {
    if all_allow(subspecies, rule.to, rules, later) { result.has(rule.to) }
  }

  var open = successors(rules)
  for at, one in subspecies {
    invariant every name in open { heeds(subspecies[..at], name, rules, later) }
    invariant every rule in rules {
      if all_allow(subspecies[..at], rule.to, rules, later) { open.has(rule.to) }
    }

    invariant if at > 0 {
      every name in open {
        any rule in rules {
          rule.to == name and allows(subspecies[0], rule, rules, later)
        }
      }
    }

    toward = rules_toward(rules, one, later)
    left = open.filter(name => toward.any(rule => rule.to == name))
    spec asked = subspecies[..at + 1]
    prove every name: Name {
      all_allow(asked, name, rules, later)
        == (all_allow(subspecies[..at], name, rules, later) and toward.any(rule => rule.to == name))
    }

    if not left.is_empty() { open = left }
    prove every name in open { heeds(asked, name, rules, later) }
  }

  open
}

// Returns the rules for the first of the bird's subspecies that any rule names.
fn for_subspecies(rules: Rules, subspecies: [Name]) -> Rules? {
  claim (result is none) == every name in subspecies {
    every rule in rules { rule.subspecies != name }
  }

  claim if result is some(named) {
    every rule in named { rules.has(rule) }
  }

  claim if result is some(named) {
    any name in subspecies { named == rules.filter(rule => rule.subspecies == name) }
  }

  claim if subspecies.size > 0 and rules.any(rule => rule.subspecies == subspecies[0]) {
    result == rules.filter(rule => rule.subspecies == subspecies[0])
  }

  for name in subspecies {
    named = rules.filter(rule => rule.subspecies == name)
    if not named.is_empty() { return named }
  }

  none
}

// Several lines may lead to one successor, and give different subspecies, so the line matters too.
pub fn choose_rules(rules: Rules, subspecies: [Name], later: [Step]) -> Rules {
  claim every rule in result { rules.has(rule) }
  claim every rule in result { heeds(subspecies, rule.to, rules, later) }
  claim if subspecies.size > 0 {
    every rule in result { allows(subspecies[0], rule, rules, later) }
  }

  claim every rule in rules {
    if every one in subspecies { allows(one, rule, rules, later) } { result.has(rule) }
  }

  chosen = choose_successors(rules, subspecies, later)
  open = rules.filter(rule => chosen.has(rule.to))
  prove every rule in rules {
    if every one in subspecies { allows(one, rule, rules, later) } { open.has(rule) }
  }

  prove if subspecies.size > 0 and any rule in rules { rule.subspecies == subspecies[0] } {
    any rule in open { rule.to == chosen[0] and rule.subspecies == subspecies[0] }
  }

  named = for_subspecies(open, subspecies) else return open
  prove rules.has(named[0]) and any one in subspecies { named[0].subspecies == one }
  prove every rule in open {
    if rule.subspecies == named[0].subspecies { named.has(rule) }
  }

  named
}

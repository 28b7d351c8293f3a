// Finds the either-or recordings that a range could make certain, so that none is used for them.
import ./bird { species_of }
import ./chain { Chain, Step }
import ./journey { follow }
import ./names { Candidates, Name }
import ./places

pub fn ends_without_ranges(chain: [Step], start: Name, subspecies: Name?) -> List<Name> {
  species_of(follow(chain, start, subspecies, places.unknown).end.forms)
}

fn any_overlap(groups: [List<Name>]) -> Bool {
  claim result == any at, group in groups {
    any earlier in 0..at {
      any name in group { groups[earlier].has(name) }
    }
  }

  var found = Set<Name>()
  for at, group in groups {
    invariant every name: Name {
      found.has(name) == any earlier in 0..at { groups[earlier].has(name) }
    }

    if group.any(name => found.has(name)) { return true }
    found.extend(group)
  }

  false
}

// Whether, leaving ranges aside, two of the recorded names can end as the same species.
pub fn may_meet(chain: Chain, firsts: [Size], recorded: Candidates, subspecies: Name?) -> Bool {
  require firsts.size == recorded.size and firsts.all(first => first <= chain.size)
  claim result == any at in 0..recorded.size {
    any other in 0..at {
      any name in ends_without_ranges(chain[firsts[at]..], recorded[at], subspecies) {
        ends_without_ranges(chain[firsts[other]..], recorded[other], subspecies).has(name)
      }
    }
  }

  if recorded.size == 1 { return false }
  by_side = List.filled_by(recorded.size, at => {
    ends_without_ranges(chain[firsts[at]..], recorded[at], subspecies)
  })

  any_overlap(by_side)
}

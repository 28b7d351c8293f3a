// The revisions in order, each with the ranges that count after it.
import ./names { Name }
import ./ranges { Ranges }
import ./revisions { Revision }

// A revision, and the ranges of the species as it leaves them.
pub data Step { revision: Revision, ranges: Ranges }

pub type Chain = List<Step> where it.size > 0

// The first `count` revisions end at this name, by any lines, from one of `starts`. A way may begin
// at any of them, since a name can come onto the list partway.
spec fn leads_to(chain: [Step], count: Int, starts: [Name], name: Name) -> Bool {
  0 < count <= chain.size and any before: Name {
    (starts.has(before) or leads_to(chain, count - 1, starts, before))
      and any line in chain[count - 1].revision.lines_from(before) { line.to == name }
  }
}

pub spec fn follows_from(chain: [Step], starts: [Name], name: Name) -> Bool {
  any count in 1..=chain.size { leads_to(chain, count, starts, name) }
}

// Returns each name that the revisions lead to from `starts`, whatever the subspecies or ranges,
// even if a later one takes it away. That includes a start that some revision leaves as it is.
pub fn names_following(chain: Chain, starts: [Name]) -> Set<Name> {
  claim every name: Name { result.has(name) == follows_from(chain, starts, name) }

  var found = Set<Name>(), current = Set<Name>()
  for at, step in chain {
    invariant every name: Name { current.has(name) == leads_to(chain, at, starts, name) }
    invariant every name: Name {
      found.has(name) == any count in 1..=at { leads_to(chain, count, starts, name) }
    }

    current.extend(starts)
    current = step.revision.successors_of(current)
    found.add_all(current)
  }

  found
}

// The names that a record takes with no split, which its member may have recorded it under later.
import ./chain { Chain, Step }
import ./names { Name }
import ./starts
import ./versions { Versions }

// The record has taken this name by the end of the first `count` revisions.
pub data Renaming { name: Name, count: Size }

// The revisions from `first` to `count` turn the recorded name into this one, with no split.
spec fn becomes(chain: [Step], first: Int, count: Int, recorded: Name, name: Name) -> Bool {
  decreases max(count, 0)

  if not 0 <= first < count <= chain.size { return name == recorded }
  any before: Name {
    becomes(chain, first, count - 1, recorded, before)
      and if chain[count - 1].revision.by_old_name.get(before) is some(lines) {
        every line in lines { line.to == name }
      } else {
        name == before
      }
  }
}

// Follows a name from the revision at `first` until it's split.
fn until_split(chain: Chain, first: Size, recorded: Name) -> List<Renaming> {
  claim every renaming in result {
    first < renaming.count and becomes(chain, first, renaming.count, recorded, renaming.name)
  }

  var found = List<Renaming>(), name = recorded
  for at in first..chain.size {
    invariant becomes(chain, first, at, recorded, name)

    lines = chain[at].revision.by_old_name.get(name) else continue
    if lines.any(line => line.to != lines[0].to) { break }
    name = lines[0].to
    found.push(Renaming { name, count: at + 1 })
  }

  found
}

// Returns those that a record goes through whichever of these versions it's on.
pub fn certain(
  chain: Chain,
  possible: Versions,
  recorded: Name,
  subspecies: Name?,
) -> List<Renaming> {
  // No name is taken for certain that some version wouldn't give by then, or would reach by a
  // split.
  claim every renaming in result {
    every version in possible {
      if starts.first_step(chain, version, recorded, subspecies) returns first {
        any count in first + 1..=renaming.count {
          becomes(chain, first, count, recorded, renaming.name)
        }
      }
    }
  }

  distinct = starts.distinct_versions(chain, possible, [recorded])
  by_version = distinct.map(version => {
    until_split(chain, starts.first_step(chain, version, recorded, subspecies), recorded)
  })

  prove every version in possible {
    every kept in distinct {
      if starts.are_alike(chain, kept, version, [recorded]) {
        if starts.first_step(chain, version, recorded, subspecies) returns first {
          starts.first_step(chain, kept, recorded, subspecies) == first
        }
      }
    }
  } by {
    if starts.are_alike(chain, kept, version, [recorded]) {
      starts.starts_alike(chain, kept, version, recorded, subspecies)
    }
  }

  by_version.flat_map(own => own).filter(renaming => {
    by_version.all(own => own.any(its => its.name == renaming.name and its.count <= renaming.count))
  })
}

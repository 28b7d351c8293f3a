// The names that a record takes with no split, which its member may have recorded it under later.
import ./chain { Chain, Step }
import ./names { Name }
import ./starts
import ./versions { Versions }

// The record has taken this name by the end of the first `count` revisions.
pub data Renaming { name: Name, count: Size }

// The revisions from `first` to `count` turn the recorded name into this one, with no split.
spec fn becomes(steps: [Step], first: Int, count: Int, recorded: Name, name: Name) -> Bool {
  decreases max(count, 0)

  if not 0 <= first < count <= steps.size { return name == recorded }
  any before: Name {
    becomes(steps, first, count - 1, recorded, before)
      and if steps[count - 1].revision.by_old_name.get(before) is some(lines) {
        every line in lines { line.to == name }
      } else {
        name == before
      }
  }
}

// Follows a name from the revision at `first` until it's split.
fn until_split(steps: Chain, first: Size, recorded: Name) -> List<Renaming> {
  claim every renaming in result {
    first < renaming.count and becomes(steps, first, renaming.count, recorded, renaming.name)
  }

  var found = List<Renaming>(), name = recorded
  for at in first..steps.size {
    invariant becomes(steps, first, at, recorded, name)

    lines = steps[at].revision.by_old_name.get(name) else continue
    if lines.any(line => line.to != lines[0].to) { break }
    name = lines[0].to
    found.push(Renaming { name, count: at + 1 })
  }

  found
}

// Returns those that a record goes through whichever of these versions it's on.
pub fn certain(
  steps: Chain,
  possible: Versions,
  recorded: Name,
  subspecies: Name?,
) -> List<Renaming> {
  // No name is taken for certain that some version wouldn't give by then, or would reach by a
  // split.
  claim every renaming in result {
    every version in possible {
      if starts.first_step(steps, version, recorded, subspecies) returns first {
        any count in first + 1..=renaming.count {
          becomes(steps, first, count, recorded, renaming.name)
        }
      }
    }
  }

  distinct = starts.distinct_versions(steps, possible, [recorded])
  by_version = distinct.map(version => {
    until_split(steps, starts.first_step(steps, version, recorded, subspecies), recorded)
  })

  prove every version in possible {
    every kept in distinct {
      if starts.are_alike(steps, kept, version, [recorded]) {
        if starts.first_step(steps, version, recorded, subspecies) returns first {
          starts.first_step(steps, kept, recorded, subspecies) == first
        }
      }
    }
  } by {
    if starts.are_alike(steps, kept, version, [recorded]) {
      starts.starts_alike(steps, kept, version, recorded, subspecies)
    }
  }

  by_version.flat_map(own => own).filter(renaming => {
    by_version.all(own => own.any(its => its.name == renaming.name and its.count <= renaming.count))
  })
}

// Which revisions a recorded name skips. It skips those that its record uses, unless the name or
// its subspecies shows that the member kept to an older version.
import ./chain { Chain, Step }
import ./names { Name }
import ./revisions { successors }
import ./versions { Version }

// Of the revisions that `version` has had, the one at `at` is the last with this name, and takes it
// away.
spec fn shows_old_name(chain: [Step], version: Int, at: Int, name: Name) -> Bool {
  0 <= at < version <= chain.size
    and chain[at].revision.removes(name)
    and every later in at + 1..version { not chain[later].revision.mentions(name) }
}

fn find_old_name(chain: Chain, version: Version, name: Name) -> Size? {
  require version <= chain.size
  claim every at: Size { (result == at) == shows_old_name(chain, version, at, name) }

  last = try chain[..version].find_last_where(step => step.revision.has(name))
  if chain[last].revision.removes(name) { last } else { none }
}

// The revision at `at` has a line for this subspecies of `name`, from whose successor any lines
// lead to `end` on the version that has had `count` revisions.
pub spec fn sends(
  chain: [Step],
  at: Int,
  count: Int,
  name: Name,
  subspecies: Name,
  end: Name,
) -> Bool {
  decreases max(count, 0)

  0 <= at < count <= chain.size
    and if count == at + 1 {
      any line in chain[at].revision.lines_from(name) {
        line.subspecies == subspecies and line.to == end
      }
    } else {
      any before: Name {
        sends(chain, at, count - 1, name, subspecies, before)
          and any line in chain[count - 1].revision.lines_from(before) { line.to == end }
      }
    }
}

// Of the revisions that `version` has had, the one at `at` is the last to give this name's
// subspecies, which hasn't had the name on any version since.
pub spec fn shows_old_subspecies(
  chain: [Step],
  version: Int,
  at: Int,
  name: Name,
  subspecies: Name,
) -> Bool {
  0 <= at < version <= chain.size
    and chain[at].revision.gives(name, subspecies)
    and (every later in at + 1..version { not chain[later].revision.gives(name, subspecies) })
    and every count in at + 1..=version { not sends(chain, at, count, name, subspecies, name) }
}

fn find_old_subspecies(chain: Chain, version: Version, name: Name, subspecies: Name) -> Size? {
  require version <= chain.size
  claim every at: Size {
    (result == at) == shows_old_subspecies(chain, version, at, name, subspecies)
  }

  last = try chain[..version].find_last_where(step => step.revision.gives(name, subspecies))
  lines = chain[last].revision.lines_from(name).filter(line => line.subspecies == subspecies)
  var current = Set.of(successors(lines))
  for at in last + 1..version {
    invariant every end: Name {
      current.has(end) == sends(chain, last, at, name, subspecies, end)
    }

    invariant every count in last + 1..at { not sends(chain, last, count, name, subspecies, name) }

    if current.has(name) { return none }
    current = chain[at].revision.successors_of(current)
  }

  if current.has(name) { none } else { last }
}

pub spec fn shows_old_habit(
  chain: [Step],
  version: Int,
  at: Int,
  name: Name,
  subspecies: Name?,
) -> Bool {
  shows_old_name(chain, version, at, name)
    or (subspecies is some(one) and shows_old_subspecies(chain, version, at, name, one))
}

// Returns how many revisions one recorded name skips, if its record is on this version.
pub fn skipped(chain: Chain, version: Version, name: Name, subspecies: Name?) -> Size {
  require version <= chain.size

  // It goes through none that it uses, unless it shows an old habit. Then it starts at the
  // earliest.
  claim result == version or shows_old_habit(chain, version, result, name, subspecies)
  claim every at in 0..version {
    if shows_old_habit(chain, version, at, name, subspecies) { result <= at }
  }

  by_name = find_old_name(chain, version, name) else version
  one = subspecies else return by_name
  min(by_name, find_old_subspecies(chain, version, name, one) else version)
}

pub proof fn skips_no_fewer(
  chain: Chain,
  earlier: Version,
  later: Version,
  name: Name,
  subspecies: Name?,
) {
  require earlier <= later <= chain.size
  claim skipped(chain, earlier, name, subspecies) <= skipped(chain, later, name, subspecies)

  prove every at in 0..earlier {
    if shows_old_habit(chain, later, at, name, subspecies) {
      shows_old_habit(chain, earlier, at, name, subspecies)
    }
  }
}

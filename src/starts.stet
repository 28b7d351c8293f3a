// The revision that a recorded name starts at, and which of a record's versions start it alike.
import ./chain { Chain, Step }
import ./habits { sends, shows_old_habit, shows_old_subspecies, skipped }
import ./names { Name }
import ./versions { Version, Versions }

// Returns the first revision that a recorded name is followed through. Those that don't have the
// name would leave it as it is.
pub fn first_step(chain: Chain, version: Version, name: Name, subspecies: Name?) -> Size {
  require version <= chain.size
  spec unskipped = skipped(chain, version, name, subspecies)
  claim unskipped <= result <= chain.size
  claim every at in unskipped..result { not chain[at].revision.mentions(name) }
  claim result == chain.size or chain[result].revision.mentions(name)

  start = skipped(chain, version, name, subspecies)
  start + (chain[start..].find_where(step => step.revision.has(name)) else chain.size - start)
}

pub fn first_steps(
  chain: Chain,
  version: Version,
  recorded: [Name],
  subspecies: Name?,
) -> List<Size> {
  claim result.size == recorded.size
  claim every at, name in recorded { result[at] == first_step(chain, version, name, subspecies) }

  recorded.map(name => first_step(chain, version, name, subspecies))
}

// No revision between the two versions has any of these names.
pub spec fn are_alike(chain: [Step], earlier: Int, later: Int, recorded: [Name]) -> Bool {
  0 <= earlier <= later <= chain.size and every at in earlier..later {
    every name in recorded { not chain[at].revision.mentions(name) }
  }
}

// Revisions that don't have a name can't lead its subspecies back to it.
proof fn stays_away(
  chain: [Step],
  at: Int,
  earlier: Int,
  later: Int,
  name: Name,
  subspecies: Name,
) {
  require at < earlier and are_alike(chain, earlier, later, [name])
  require not sends(chain, at, earlier, name, subspecies, name)
  claim every count in earlier..=later { not sends(chain, at, count, name, subspecies, name) }
  decreases later

  if earlier < later { stays_away(chain, at, earlier, later - 1, name, subspecies) }
}

pub proof fn starts_alike(
  chain: Chain,
  earlier: Version,
  later: Version,
  name: Name,
  subspecies: Name?,
) {
  require are_alike(chain, earlier, later, [name])
  claim first_step(chain, earlier, name, subspecies) == first_step(chain, later, name, subspecies)

  // Only a revision that has the name can give its subspecies, or lead back to it.
  if subspecies is some(one) {
    prove every at in earlier..later { not chain[at].revision.gives(name, one) }
    prove every at in 0..earlier {
      if shows_old_subspecies(chain, earlier, at, name, one) {
        shows_old_subspecies(chain, later, at, name, one)
      }
    } by {
      if shows_old_subspecies(chain, earlier, at, name, one) {
        stays_away(chain, at, earlier, later, name, one)
      }
    }
  }

  prove every at: Int {
    shows_old_habit(chain, earlier, at, name, subspecies)
      == shows_old_habit(chain, later, at, name, subspecies)
  }
}

// Leaves out each version that's the same for these names as the one before it. Converting an
// undated record from every version would take quadratic time.
pub fn distinct_versions(chain: Chain, possible: Versions, recorded: [Name]) -> Versions {
  require possible.all(version => version <= chain.size)
  claim result[0] == possible[0]
  claim every kept in result { possible.has(kept) }
  claim every version in possible {
    any kept in result { are_alike(chain, kept, version, recorded) }
  }

  var found: Versions = [possible[0]]
  for at in 1..possible.size {
    invariant are_alike(chain, found[found.size - 1], possible[at - 1], recorded)
    invariant every version in possible[..at] {
      any kept in found { are_alike(chain, kept, version, recorded) }
    }

    between = chain[possible[at - 1]..possible[at]]
    if between.any(step => recorded.any(name => step.revision.has(name))) {
      found.push(possible[at])
    }
  }

  found
}

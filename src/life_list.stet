// How one member's life list changes. A species is on it if some record is certainly that species.
import ./names { Candidates, Name }
import ./renamings { Renaming }

// One sighting, as it was recorded and as it ends. It certainly skips the first `skipped`
// revisions.
pub data Record {
  before: Candidates,
  after: Candidates,
  skipped: Size = 0,
  renamings: List<Renaming> = [],
}

// This record skips revisions that, with no split, turned that record of another name into its own.
pub spec fn Record.repeats(self, earlier: Record) -> Bool {
  @before.size == 1
    and earlier.before.size == 1
    and earlier.before[0] != @before[0]
    and any renaming in earlier.renamings {
      renaming.name == @before[0] and renaming.count <= @skipped
    }
}

spec fn was_listed(records: [Record], name: Name) -> Bool {
  any record in records {
    record.before.size == 1
      and record.before[0] == name
      and every earlier in records { not record.repeats(earlier) }
  }
}

// Every record of `name` repeats one of `other`.
spec fn is_left_off(records: [Record], name: Name, other: Name) -> Bool {
  every record in records {
    if record.before.size == 1 and record.before[0] == name {
      any earlier in records { record.repeats(earlier) and earlier.before[0] == other }
    }
  }
}

spec fn is_listed(records: [Record], name: Name) -> Bool {
  any record in records { record.after.size == 1 and record.after[0] == name }
}

// An either-or record may be this species, or else all that were this species are either-or now.
spec fn is_in_doubt(records: [Record], name: Name) -> Bool {
  (any record in records { record.after.has(name) }) or every record in records {
    if record.before.size == 1 and record.before[0] == name { record.after.size > 1 }
  }
}

// `left_off` pairs each name that's left off the list before with each name that it repeats.
pub data Changes {
  before: Set<Name>,
  left_off: Set<(Name, Name)>,
  after: Set<Name>,
  gained: List<Name>,
  lost: List<Name>,
  uncertain: List<Name>,
}

// The lists and the gains are exact. A species never leaves the list without the member being told,
// in one way and not both.
pub spec fn Changes.are_true_of(self, records: [Record]) -> Bool {
  (every pair in @left_off { is_left_off(records, pair.0, pair.1) }) and every name: Name {
    spec was = was_listed(records, name)
    spec now = is_listed(records, name)
    @before.has(name) == was
      and @after.has(name) == now
      and @gained.has(name) == (now and not was)
      and @lost.has(name) == (was and not now and not is_in_doubt(records, name))
      and @uncertain.has(name) == (was and not now and is_in_doubt(records, name))
  }
}

pub fn compare(records: [Record]) -> Changes {
  claim result.are_true_of(records)

  left_off = find_left_off(records)
  repeated = Set.of(left_off.map(pair => pair.0))
  var before = Set<Name>(), after = Set<Name>()
  for at, record in records {
    invariant every name: Name {
      before.has(name)
        == (not repeated.has(name) and any done in records[..at] { done.before == [name] })
    }

    if record.before is [name] and not repeated.has(name) { _ = before.add(name) }
    if record.after is [name] { _ = after.add(name) }
  }

  gained = only_in(after, before)
  (lost, uncertain) = lost_or_uncertain(only_in(before, after), records)
  Changes { before, left_off, after, gained, lost, uncertain }
}

fn find_left_off(records: [Record]) -> Set<(Name, Name)> {
  claim every pair in result { is_left_off(records, pair.0, pair.1) }
  claim every record in records {
    if record.before is [name] {
      was_listed(records, name) == every pair in result { pair.0 != name }
    }
  }

  fewest = fewest_skipped(records)
  var found = Set<(Name, Name)>()
  for at, record in records {
    invariant every pair: (Name, Name) {
      found.has(pair) == any done in records[..at] { done.leaves_off(pair, fewest) }
    }

    [earlier] = record.before else continue
    for renaming in record.renamings {
      skipped = fewest.get(renaming.name) else continue
      if renaming.name != earlier and renaming.count <= skipped {
        _ = found.add((renaming.name, earlier))
      }
    }
  }

  prove every name, skipped in fewest {
    every record in records {
      every earlier in records {
        if record.before == [name] and record.skipped == skipped and record.repeats(earlier) {
          earlier.leaves_off((name, earlier.before[0]), fewest)
            and found.has((name, earlier.before[0]))
        }
      }
    }
  }

  found
}

spec fn Record.leaves_off(self, pair: (Name, Name), fewest: Map<Name, Size>) -> Bool {
  @before.size == 1
    and @before[0] == pair.1
    and pair.0 != pair.1
    and fewest.get(pair.0) is some(skipped)
    and any renaming in @renamings { renaming.name == pair.0 and renaming.count <= skipped }
}

// Returns how many revisions all the records of each name skip.
fn fewest_skipped(records: [Record]) -> Map<Name, Size> {
  claim every record in records {
    if record.before is [name] {
      result.get(name) is some(skipped) and skipped <= record.skipped
    }
  }

  claim every name, skipped in result {
    any record in records { record.before == [name] and record.skipped == skipped }
  }

  var fewest = Map<Name, Size>()
  for record in records {
    [name] = record.before else continue
    edit skipped = fewest.get_or_insert(name, record.skipped)
    skipped = min(skipped, record.skipped)
  }

  fewest
}

// Returns the names in alphabetical order.
fn only_in(these: Set<Name>, others: Set<Name>) -> List<Name> {
  claim every name: Name {
    result.has(name) == (these.has(name) and not others.has(name))
  }

  these.keys().sorted().filter(name => not others.has(name))
}

fn lost_or_uncertain(gone: [Name], records: [Record]) -> (List<Name>, List<Name>) {
  claim every name: Name { (result.0.has(name) or result.1.has(name)) == gone.has(name) }
  claim every name in result.0 { not is_in_doubt(records, name) }
  claim every name in result.1 { is_in_doubt(records, name) }

  possible = possible_species(records)
  settled = settled_species(records)
  (
    gone.filter(name => settled.has(name) and not possible.has(name)),
    gone.filter(name => possible.has(name) or not settled.has(name)),
  )
}

fn possible_species(records: [Record]) -> Set<Name> {
  claim every name: Name {
    result.has(name) == any record in records { record.after.has(name) }
  }

  var possible = Set<Name>()
  for record in records { possible.extend(record.after) }
  possible
}

// Returns the old species that have a record which is certainly something now.
fn settled_species(records: [Record]) -> Set<Name> {
  claim every name: Name {
    result.has(name) == any record in records {
      record.before.size == 1 and record.before[0] == name and record.after.size == 1
    }
  }

  var settled = Set<Name>()
  for record in records {
    if record.before is [name] and record.after.size == 1 { _ = settled.add(name) }
  }

  settled
}

// The report for one member. It's made from names and ids alone, so it can't give away a place.
import printf
import ./life_list { Changes, Record }
import ./names { Candidates, Name, Spellings }
import ./reasons { Reason }

pub data Entry { id: Text, record: Record, reason: Reason }

// `renamed` has the old and new name of each species that was lost and gained in name only.
pub data Report { changes: Changes, renamed: Map<Name, Name>, text: Text }

pub fn Report.gained_count(self) -> Int { @changes.gained.size - @renamed.size }

pub fn Report.lost_count(self) -> Int { @changes.lost.size - @renamed.size }

// What the records of each old species are now, and what those of each new one were.
data Links { became: Map<Name, List<Candidates>>, came_from: Map<Name, List<Candidates>> }

spec fn Links.has(self, record: Record) -> Bool {
  forward = if record.before is [name] {
    @became.get(name) is some(groups) and groups.has(record.after)
  }

  backward = if record.after is [name] {
    @came_from.get(name) is some(groups) and groups.has(record.before)
  }

  forward and backward
}

fn links_of(entries: [Entry]) -> Links {
  claim every entry in entries { result.has(entry.record) }

  var links = Links { became: Map(), came_from: Map() }
  for entry in entries {
    record = entry.record
    if record.before is [name] {
      links.became.get_or_insert(name, []).push_unique(record.after)
    }

    if record.after is [name] {
      links.came_from.get_or_insert(name, []).push_unique(record.before)
    }
  }

  links
}

// The records that were certainly the one species are just those that are certainly the other,
// apart from any that repeat one of them under a name that's left off the list before.
spec fn takes_place_of(entries: [Entry], changes: Changes, old_name: Name, new_name: Name) -> Bool {
  every entry in entries {
    spec record = entry.record
    (record.before == [old_name]) == (record.after == [new_name])
      or (record.before is [name] and not changes.before.has(name) and any earlier in entries {
        earlier.record.before == [old_name] and record.repeats(earlier.record)
      })
  }
}

// Finds where one species simply takes another's place on the list, with no split between them.
fn find_renamed(entries: [Entry], changes: Changes, links: Links) -> Map<Name, Name> {
  proved require changes.are_true_of(entries.map(entry => entry.record))
  proved require every entry in entries { links.has(entry.record) }
  claim every old_name, new_name in result {
    changes.lost.has(old_name)
      and changes.gained.has(new_name)
      and takes_place_of(entries, changes, old_name, new_name)
  }

  var were_split = Set<Name>()
  for entry in entries {
    if entry.record.before is [name] and entry.reason is not :renamed { _ = were_split.add(name) }
  }

  var renamed = Map<Name, Name>()
  for old_name in changes.lost {
    invariant every from, to in renamed {
      changes.lost.has(from)
        and changes.gained.has(to)
        and takes_place_of(entries, changes, from, to)
    }

    [[new_name]] = links.became[old_name] else continue
    is_only_source = links.came_from[new_name].all(source => {
      source is [name] and (name == old_name or changes.left_off.has((name, old_name)))
    })

    if is_only_source and not changes.before.has(new_name) and not were_split.has(old_name) {
      prove changes.gained.has(new_name)
      prove every entry in entries {
        if entry.record.before == [old_name] { entry.record.after == [new_name] }
      }

      prove every entry in entries {
        if entry.record.after == [new_name] and entry.record.before != [old_name] {
          entry.record.before is [name]
            and changes.left_off.has((name, old_name))
            and not changes.before.has(name)
        }
      }

      prove takes_place_of(entries, changes, old_name, new_name)
      renamed[old_name] = new_name
    }
  }

  renamed
}

fn describe(groups: [Candidates], spellings: Spellings) -> Text {
  groups.sorted().map(group => spellings.join(group, " or ")).join("; ")
}

fn either_or_lines(entries: [Entry], spellings: Spellings) -> List<Text> {
  var ids = Map<(Text, Text), List<Text>>()
  for entry in entries {
    if entry.record.after.size == 1 { continue }
    species = spellings.join(entry.record.after, " or ")
    ids.get_or_insert((species, entry.reason.label), []).push(entry.id)
  }

  ids
    .map(((species, why), each) => {
      "{species} ({why}): {if each.size == 1 { "sighting" } else { "sightings" }} {each.join(", ")}"
    })
    .sorted()
}

fn section(title: Str, lines: [Text]) -> Text {
  if lines.is_empty() { return "" }
  "\n{title}\n" + lines.map(line => "  {printf.replace_control_chars(line)}\n").join("")
}

pub fn write(member: Str, entries: [Entry], spellings: Spellings) -> Report {
  claim result.changes.are_true_of(entries.map(entry => entry.record))

  // No real loss or gain is passed off as a new name.
  claim every old_name, new_name in result.renamed {
    result.changes.lost.has(old_name)
      and result.changes.gained.has(new_name)
      and takes_place_of(entries, result.changes, old_name, new_name)
  }

  changes = life_list.compare(entries.map(entry => entry.record))
  links = links_of(entries)
  renamed = find_renamed(entries, changes, links)
  new_names = Set.of(renamed.values())

  gained = changes.gained
    .filter(name => not new_names.has(name))
    .map(name => "{spellings.of(name)}, from {describe(links.came_from[name], spellings)}")
  lost = changes.lost.filter(name => not renamed.has(name))
  body = section("Gained", gained)
    + section("Lost", what_they_became(lost, links, spellings))
    + section("No longer certain", what_they_became(changes.uncertain, links, spellings))
    + section("Under a new name", what_they_became(renamed.keys(), links, spellings))

  text = "Life list of {printf.replace_control_chars(member)}\n"
    + "{changes.before.size} species before the revisions, {changes.after.size} after.\n"
    + (if body.is_empty() { "\nYour list is the same.\n" } else { body })
    + section("Either-or records, which don't count", either_or_lines(entries, spellings))
  Report { changes, renamed, text }
}

fn what_they_became(species: [Name], links: Links, spellings: Spellings) -> List<Text> {
  species.map(name => "{spellings.of(name)}, now {describe(links.became[name], spellings)}")
}

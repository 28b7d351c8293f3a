// Warns the person who runs the conversion of names that may be misspelled or left out.
import ./chain { Chain, Step }
import ./conversion { Converted }
import ./names { Name, Spellings }
import ./sensitive { Sensitive }
import ./verdicts { Verdict }

// The names that one warning is about, each with the spelling that it's shown in.
type Subjects = Map<Name, Text>

// The ranges may cover every species there is.
const range_names_shown = 20

// None of these stops the run, since each may be meant.
pub fn find(
  all: [Converted],
  chain: Chain,
  sensitive: Sensitive,
  spellings: Spellings,
  in_ranges: Spellings,
) -> List<Text> {
  warning(
    "no sighting has these sensitive names, so they hide nothing",
    sensitive_names_hiding_nothing(all, sensitive),
  )
    + warning(
      "no range was supplied for these successors",
      successors_without_range(all, chain, spellings),
    )
    + warning(
      "no revision names these subspecies, so they decided no split",
      subspecies_in_no_revision(all, chain),
    )
    + warning(
      "these names follow from a sensitive one, but sightings recorded under them are public",
      public_names_of_sensitive_birds(all, chain, sensitive, spellings),
    )
    + warning(
      "no revision or sighting has these names, so their ranges decide nothing",
      names_only_in_ranges(all, chain, in_ranges),
      limit: range_names_shown,
    )
}

fn warning(message: Str, subjects: Subjects, limit: Size = Size.largest()) -> List<Text> {
  if subjects.is_empty() { return [] }
  var shown = List<Str>()
  for _, spelling in subjects { shown.push(spelling) }
  shown.sort()
  var text = "{message}: {shown.first_items(limit).join(", ")}"
  if shown.size > limit { text.add(", and {shown.size - limit} more") }
  [text]
}

fn spell(take species: List<Name>, spellings: Spellings) -> Subjects {
  claim every name: Name { result.has(name) == (old species).has(name) }

  var subjects = Subjects()
  subjects.reserve(species.size)
  for name in take species {
    spelling = Text(spellings.of(name))
    subjects[name] = spelling
  }

  subjects
}

fn sensitive_names_hiding_nothing(all: [Converted], sensitive: Sensitive) -> Subjects {
  var used = Set<Name>()
  for converted in all {
    if converted.is_hidden {
      used.extend(conversion.hiding_names(converted.sighting, converted.verdict, sensitive))
    }
  }

  var found = sensitive.spellings
  found.retain((name, _) => not used.has(name))
  found
}

// A sighting whose version is unknown gets the warnings that any of its versions would give it.
fn verdicts_of(converted: Converted, chain: Chain) -> List<Verdict> {
  if converted.verdict.reason is not :list_unknown { return [converted.verdict] }
  conversion.verdicts_by_version(converted.sighting, chain)
}

fn successors_without_range(all: [Converted], chain: Chain, spellings: Spellings) -> Subjects {
  final = chain[chain.size - 1].ranges
  var found = Set<Name>()
  for converted in all {
    if converted.verdict.reason is not :no_range | :list_unknown { continue }
    unsettled = verdicts_of(converted, chain).filter(verdict => verdict.reason is :no_range)
    for name in unsettled.flat_map(verdict => verdict.species) {
      if final.fit(name, converted.sighting.place) is :unknown { _ = found.add(name) }
    }
  }

  spell(found.keys(), spellings)
}

// Only those on a sighting that was split count.
fn subspecies_in_no_revision(all: [Converted], chain: Chain) -> Subjects {
  var named = Set<Name>()
  for step in chain {
    for _, lines in step.revision.by_old_name {
      named.extend(lines.filter_map(line => line.subspecies))
    }
  }

  // Each keeps its hyphens, so that a search of the sightings finds it.
  var found = Subjects()
  for converted in all {
    name = converted.sighting.subspecies else continue
    if named.has(name) or found.has(name) { continue }
    was_split = verdicts_of(converted, chain)
      .any(verdict => verdict.reason is not :unchanged | :renamed | :as_recorded)
    if was_split {
      found[name] = names.key_with_hyphens(converted.sighting.written.subspecies)
    }
  }

  found
}

// The first `count` revisions end at this name, by any lines, from one of `starts`. A way may begin
// at any of them, since a name can come onto the list partway.
spec fn leads_to(chain: [Step], count: Int, starts: [Name], name: Name) -> Bool {
  0 < count <= chain.size and any before: Name {
    (starts.has(before) or leads_to(chain, count - 1, starts, before))
      and any line in chain[count - 1].revision.lines_from(before) { line.to == name }
  }
}

spec fn follows_from(chain: [Step], starts: [Name], name: Name) -> Bool {
  any count in 1..=chain.size { leads_to(chain, count, starts, name) }
}

// Returns each name that the revisions lead to from `starts`, whatever the subspecies or ranges,
// even if a later one takes it away. That includes a start that some revision leaves as it is.
fn names_following(chain: Chain, starts: [Name]) -> Set<Name> {
  claim every name: Name { result.has(name) == follows_from(chain, starts, name) }

  var found = Set<Name>(), current = Set<Name>()
  for at, step in chain {
    invariant every name: Name { current.has(name) == leads_to(chain, at, starts, name) }
    invariant every name: Name {
      found.has(name) == any count in 1..=at { leads_to(chain, count, starts, name) }
    }

    current.extend(starts)
    current = step.revision.successors_of(current)
    found.add_all(current)
  }

  found
}

// The files can't tell a sensitive bird's new name from a common species that it was lumped into.
fn public_names_of_sensitive_birds(
  all: [Converted],
  chain: Chain,
  sensitive: Sensitive,
  spellings: Spellings,
) -> Subjects {
  // No place is published unnoticed under a name that follows from a sensitive one.
  claim every converted in all {
    every name in converted.sighting.species {
      if follows_from(chain, sensitive.keys(), name) { converted.is_hidden or result.has(name) }
    }
  }

  // There are no false alarms.
  claim every name, _ in result {
    follows_from(chain, sensitive.keys(), name) and any converted in all {
      not converted.is_hidden and converted.sighting.species.has(name)
    }
  }

  var public = Set<Name>()
  for at, converted in all {
    invariant every name: Name {
      public.has(name)
        == any done in all[..at] { not done.is_hidden and done.sighting.species.has(name) }
    }

    if not converted.is_hidden { public.extend(converted.sighting.species) }
  }

  following = names_following(chain, sensitive.keys())
  spell(public.keys().filter(name => following.has(name)), spellings)
}

fn names_only_in_ranges(all: [Converted], chain: Chain, in_ranges: Spellings) -> Subjects {
  claim every name: Name {
    result.has(name)
      == (in_ranges.names().has(name)
        and (every step in chain { not step.revision.mentions(name) })
        and every converted in all { not converted.sighting.species.has(name) })
  }

  var revised = Set<Name>(), recorded = Set<Name>()
  for at, step in chain {
    invariant every name: Name {
      revised.has(name) == any done in chain[..at] { done.revision.mentions(name) }
    }

    revised.add_all(step.revision.species())
  }

  for at, converted in all {
    invariant every name: Name {
      recorded.has(name) == any done in all[..at] { done.sighting.species.has(name) }
    }

    recorded.extend(converted.sighting.species)
  }

  var found = in_ranges.names()
  found.retain(name => not revised.has(name) and not recorded.has(name))
  spell(found, in_ranges)
}

// Warns the person who runs the conversion of names that may be misspelled or left out.
import ./chain { Chain, Step }
import ./conversion { Converted }
import ./names { Name, Spellings }
import ./sensitive { Sensitive }
import ./verdicts { Verdict }

// The ranges may cover every species there is.
const range_names_shown = 20

// None of these stops the run, since each may be meant.
pub fn find(
  all: [Converted],
  chain: Chain,
  sensitive: Sensitive,
  spellings: Spellings,
  in_ranges: Spellings,
) -> List<Text> {
  warning("no sighting has these sensitive names, so they hide nothing", unused(sensitive, all))
    + warning("no range was supplied for these successors", without_range(all, chain, spellings))
    + warning("no revision names these subspecies, so they decided no split", unnamed(all, chain))
    + warning(
      "these names follow from a sensitive one, but sightings recorded under them are public",
      exposed(all, chain, sensitive).map(name => Text(spellings.of(name))),
    )
    + warning(
      "no revision or sighting has these names, so their ranges decide nothing",
      unmatched(in_ranges.names(), all, chain).map(name => Text(in_ranges.of(name))),
      limit: range_names_shown,
    )
}

fn warning(message: Str, subjects: [Text], limit: Size = Size.largest()) -> List<Text> {
  if subjects.is_empty() { return [] }
  var line = "{message}: {subjects.sorted().first_items(limit).join(", ")}"
  if subjects.size > limit { line.add(", and {subjects.size - limit} more") }
  [line]
}

fn unused(sensitive: Sensitive, all: [Converted]) -> List<Text> {
  var used = Set<Name>()
  for converted in all {
    if converted.is_hidden {
      used.extend(conversion.hiding_names(converted.sighting, converted.verdict, sensitive))
    }
  }

  sensitive.spellings.filter_map((name, written) => if used.has(name) { none } else { written })
}

// A sighting whose version is unknown gets the warnings that any of its versions would give it.
fn verdicts_of(converted: Converted, chain: Chain) -> List<Verdict> {
  if converted.verdict.reason is not :list_unknown { return [converted.verdict] }
  conversion.verdicts_by_version(converted.sighting, chain)
}

fn without_range(all: [Converted], chain: Chain, spellings: Spellings) -> List<Text> {
  final = chain[chain.size - 1].ranges
  var found = Set<Text>()
  for converted in all {
    if converted.verdict.reason is not :no_range | :list_unknown { continue }
    unsettled = verdicts_of(converted, chain).filter(verdict => verdict.reason is :no_range)
    for name in unsettled.flat_map(verdict => verdict.species) {
      if final.fit(name, converted.sighting.place) is :unknown { _ = found.add(spellings.of(name)) }
    }
  }

  found.keys()
}

fn unnamed(all: [Converted], chain: Chain) -> List<Text> {
  var named = Set<Name>()
  for step in chain {
    for _, lines in step.revision.by_old_name {
      named.extend(lines.filter_map(line => line.subspecies))
    }
  }

  // Each keeps its hyphens, so that a search of the sightings finds it.
  var found = Map<Name, Text>()
  for converted in all {
    name = converted.sighting.subspecies else continue
    if named.has(name) or found.has(name) { continue }
    was_split = verdicts_of(converted, chain)
      .any(verdict => verdict.reason is not :unchanged | :renamed | :as_recorded)
    if was_split {
      found[name] = names.key_with_hyphens(converted.sighting.written.subspecies)
    }
  }

  found.values()
}

// The first `count` revisions end at this name, by any lines, from one of `starts`. A way may begin
// at any of them, since a name can come onto the list partway.
spec fn leads_to(chain: [Step], count: Int, starts: [Name], name: Name) -> Bool {
  0 < count <= chain.size and any before: Name {
    (starts.has(before) or leads_to(chain, count - 1, starts, before))
      and any line in chain[count - 1].revision.lines_from(before) { line.to == name }
  }
}

spec fn follows_from(chain: [Step], starts: [Name], name: Name) -> Bool {
  any count in 1..=chain.size { leads_to(chain, count, starts, name) }
}

// Returns each name that the revisions lead to from `starts`, whatever the subspecies or ranges,
// even if a later one takes it away. That includes a start that some revision leaves as it is.
fn names_following(chain: Chain, starts: [Name]) -> Set<Name> {
  claim every name: Name { result.has(name) == follows_from(chain, starts, name) }

  var found = Set<Name>(), current = Set<Name>()
  for at, step in chain {
    invariant every name: Name { current.has(name) == leads_to(chain, at, starts, name) }
    invariant every name: Name {
      found.has(name) == any count in 1..=at { leads_to(chain, count, starts, name) }
    }

    current.extend(starts)
    current = step.revision.successors_of(current)
    found.add_all(current)
  }

  found
}

// The files can't tell a sensitive bird's new name from a common species that it was lumped into.
fn exposed(all: [Converted], chain: Chain, sensitive: Sensitive) -> Set<Name> {
  // No place is published unnoticed under a name that follows from a sensitive one.
  claim every converted in all {
    every name in converted.sighting.species {
      if follows_from(chain, sensitive.keys(), name) { converted.is_hidden or result.has(name) }
    }
  }

  // There are no false alarms.
  claim every name in result {
    follows_from(chain, sensitive.keys(), name) and any converted in all {
      not converted.is_hidden and converted.sighting.species.has(name)
    }
  }

  var public = Set<Name>()
  for converted in all {
    if not converted.is_hidden { public.extend(converted.sighting.species) }
  }

  public.intersection(names_following(chain, sensitive.keys()))
}

// Returns those of the species that are in no revision, and that no sighting was recorded under.
fn unmatched(species: [Name], all: [Converted], chain: Chain) -> List<Name> {
  claim every name: Name {
    result.has(name)
      == (species.has(name)
        and (every step in chain { not step.revision.mentions(name) })
        and every converted in all { not converted.sighting.species.has(name) })
  }

  var revised = Set<Name>(), recorded = Set<Name>()
  for at, step in chain {
    invariant every name: Name {
      revised.has(name) == any done in chain[..at] { done.revision.mentions(name) }
    }

    revised.add_all(step.revision.species())
  }

  for at, converted in all {
    invariant every name: Name {
      recorded.has(name) == any done in all[..at] { done.sighting.species.has(name) }
    }

    recorded.extend(converted.sighting.species)
  }

  species.filter(name => not revised.has(name) and not recorded.has(name))
}

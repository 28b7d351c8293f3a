import ./renamings

fn entry(before: Candidates, after: Candidates, reason: Reason, id: Str = "1") -> Entry {
  Entry { id, record: Record { before, after }, reason }
}

fn report_on(entries: [Entry]) -> Report {
  var spellings = Spellings.new()
  for name in "A B C D E F G H".words() { _ = spellings.prefer(name) }
  write("Ann", entries, spellings)
}

test "each change says where the species came from or went" {
  report = report_on([
    entry(["a"], ["c"], :by_range),
    entry(["a"], ["b"], :by_subspecies),
    entry(["d"], ["d", "e"], :overlap, id: "7"),
    entry(["d"], ["d", "e"], :no_region, id: "8"),
    entry(["d"], ["d", "e"], :overlap, id: "9"),
    entry(["f"], ["g"], :renamed),
  ])

  expect report.gained_count() == 2 and report.lost_count() == 1
  expect report.text == """
    Life list of Ann
    3 species before the revisions, 3 after.

    Gained
      B, from A
      C, from A

    Lost
      A, now B; C

    No longer certain
      D, now D or E

    Under a new name
      F, now G

    Either-or records, which don't count
      D or E (no region recorded): sighting 8
      D or E (ranges overlap): sightings 7, 9

    """
}

test "a member with no changes is told so" {
  expect report_on([entry(["a"], ["a"], :by_range)]).text
    == "Life list of Ann\n1 species before the revisions, 1 after.\n\nYour list is the same.\n"
}

test "a split, or a lump of two listed species, is more than a new name" {
  expect report_on([entry(["a"], ["b"], :by_range)]).renamed.is_empty()
  expect report_on([entry(["a"], ["c"], :renamed), entry(["b"], ["c"], :renamed)]).lost_count() == 2
  expect report_on([entry(["a"], ["b"], :renamed), entry(["b"], ["b"], :unchanged)]).lost_count()
    == 1
}

test "a new name is no loss, though an either-or record has the old one too" {
  report = report_on([entry(["a"], ["b"], :renamed), entry(["a", "c"], ["b", "c"], :as_recorded)])
  expect report.gained_count() == 0 and report.lost_count() == 0
  expect report.text.contains("Under a new name\n  A, now B\n")
}

test "a name that's reused for another bird counts as the same species" {
  report = report_on([entry(["a"], ["b"], :renamed), entry(["c"], ["a"], :renamed)])
  expect report.text.ends_with("Gained\n  B, from A\n\nLost\n  C, now A\n")
}

// A record that the first `count` revisions turn into `after`, with no split.
fn renamed_at(count: Size, before: Name, after: Name) -> Entry {
  var found = entry([before], [after], :renamed)
  found.record.renamings = [renamings.Renaming { name: after, count }]
  found
}

fn skipping(count: Size, take found: Entry) -> Entry {
  found.record.skipped = count
  found
}

test "a name that's left off the list before doesn't hide a lump with another species" {
  entries: List<Entry> = [
    renamed_at(1, "a", "b"),
    renamed_at(3, "c", "b"),
    skipping(2, entry(["b"], ["b"], :unchanged)),
  ]

  // The first record is split off before the lump, which the last one goes through.
  var split_off = copy entries
  split_off[0].record.after = ["d"]
  split_off[0].reason = :by_range
  expect report_on(entries).text.ends_with("B, from A; B; C\n\nLost\n  A, now B\n  C, now B\n")
  expect report_on(split_off).changes.before.size == 2 and report_on(split_off).renamed.is_empty()
}

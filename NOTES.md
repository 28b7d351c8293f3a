# Notes

## Rules that must always hold
1. No sighting is lost or doubled, and its count of birds doesn't change.
2. The name that I recorded is kept with my sighting, just as I wrote it.
3. A location that was hidden stays hidden. It's also hidden if any name that my sighting had on the
   way is sensitive, or if the name that I recorded contains a sensitive one as whole words. If my
   record may be on several lists, it's hidden if any of them hides it.
4. Hiding a location never changes my sighting's species or count.
5. No warning shows a place, and `--gaps` never shows a hidden sighting's region, not even by a
   line's count or its place in the order.
6. If a sighting's location is published under a recorded name that follows from a sensitive one,
   I'm warned.
7. The subspecies that I recorded comes before where I was.
8. Nothing is guessed. A sighting that fits several species stays an either-or record, and one that
   may be on several lists keeps every species that any of them gives. A range never makes my
   either-or recording certain.
9. A revision that my record already uses never changes its species, unless its name or subspecies
   shows an old habit.
10. Adding a revision that's only about other birds, anywhere in the chain, never changes my
    sighting's species, its reason or whether it's hidden. A line from my bird's name that gives a
    `subspecies` or a `new_subspecies` is about my bird, even if it keeps the name.
11. Writing a space for a hyphen in a bird's name, or the reverse, never changes which species my
    sighting becomes or whether its location is hidden.
12. My report says truly what I gained, lost or can no longer be sure of, and an either-or record
    never puts a species on my life list.
13. `--gaps` counts each sighting that's outside every range on just one line, so its list adds up
    to that number in the totals. It changes no saved file, total, warning or exit code.
14. A run writes all of its results or none, and overwrites nothing.

## Other rules
These are the ones that neither SPEC.md nor README.md gives.

### Reading the files
- Names, regions and headings match whatever their case. Names and regions also ignore extra spaces,
  invisible characters and the kind of apostrophe or hyphen. Members' names and ids have to match
  exactly, apart from spaces around them.
- A hyphen is any of Unicode's dash punctuation. A soft hyphen is an invisible character, and a
  minus sign (U+2212) is neither.
- A hyphen in a region always means "inside", so Guinea-Bissau would be in Guinea. Use codes.
- In `recorded_under`, `none` never means a revision's file. A mistake there is reported without the
  cell, which could hold a place.
- These are refused:
  - an option that's given twice
  - an `--out` that's `.` or a link, even if the folder is empty
  - a revision of a name that an earlier one removed, or a range for a name that's gone by then
  - a species whose lines all have a subspecies and the same successor, since the rest has nowhere
    to go
  - an unknown column, other than `note`, in any file but the sightings
  - a sightings column called `original_species`, `either_or` or `conversion`
- The first file with mistakes stops the run, and up to 20 of them are shown. The order of the
  adopted revisions is checked once each row of that file can be read.

### Converting a sighting
- No list was in use between two revisions that share a day, so no date allows one.
- A subspecies' old habit stays over even if a later revision takes the name away again. The name
  that's gone is then the only habit.
- A sighting with a vague date fits every range that it might be in. One with no region is never
  settled by range, and one that's outside every successor's range stays an either-or record, since
  it may be a vagrant.
- Whether two names of an either-or can end as the same species heeds the subspecies. Ranges still
  apply from those of the record's lists where they can't.
- Each way that a bird may have come keeps the `new_subspecies` of the lumps on it, even while the
  sighting is either-or. The recorded subspecies is asked first, even if only a later revision names
  it. Then each lump's, from the earliest, chooses among the successors that are left, and is passed
  over if it suits none of them. Only the recorded subspecies is written out.
- A species is spelled as the last revision that has it under `to` spells it, or else as it first
  appears.
- Lumping a sensitive species into a common one doesn't hide the common one's sightings.

### Life lists
- A sighting with a count of 0 is converted, but is in no report.
- In leaving a name off the list before, a split counts even if a subspecies settles it or a later
  lump undoes it. An old record with a vague date has to take the new name from all of its lists.
- A species that has left a life list is "no longer certain" if an either-or record may be it, or if
  all of its records are either-or now. Otherwise it's "lost".
- If one species takes another's place on a member's list with no split, it's "under a new name",
  and counts as neither gained nor lost. If their records under any other name became it too, that's
  a lump, and counts as a gain and a loss. A name that's left off because of that same species
  doesn't make it one.

### Warnings, gaps and saving
- There's a warning for a sensitive name that hides nothing, a successor with no range, and a
  subspecies that no revision names on a sighting that was split. The last two leave out sightings
  that were recorded as either-or and still are. A "list unknown" sighting gets those that any of
  its lists would give it.
- After those three come the warnings about a sensitive bird's new names, and then about names that
  only the ranges have, which are spelled as the ranges first do. Each warning lists a name once,
  sorted by its spelling, is left out if it has none, and changes no result or exit code.
- A name follows from a sensitive one if an unbroken run of revisions leads there, beginning at any
  of them. If a name on that way later passes to another bird, what that bird becomes doesn't
  follow.
- `--gaps` shows a control character in a species or a region as U+FFFD, as a member's report does,
  and sorts it as that. Regions that don't match keep their own lines, even if they look the same in
  capitals, as with a Turkish `ı` and an `i`.
- Only the user who ran the command can read the results, until they change the permissions.
- A run that's killed may leave a private folder, .partial-tree-of-NAME, beside `--out`. The next
  run with that `--out` removes it.

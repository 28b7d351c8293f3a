# resight

resight is a command for a birding forum that's moving its sightings onto a revised species list,
where some species have been split, lumped or renamed. It follows each sighting through the
revisions, and settles a split by the recorded subspecies first and by region and month second. A
sighting that still fits several species stays an either-or record, and a hidden location stays
hidden. Each member gets a report of the species that they gained, lost or can no longer be sure of.

## An example
example/ has ten sightings by three members, with three revisions. From the top of the project,
build the command and run it on them:

    stet release -o out/resight
    cd example
    ../out/resight --sightings sightings.csv --ranges ranges.csv --sensitive sensitive.csv \
      --out ../out/results 2010.csv 2018.csv 2023.csv

It prints these totals:

    Members               3
    Sightings            10
    Birds counted        27
    Hidden locations      2
    Certain               8
      unchanged           2
      renamed or lumped   2
      by subspecies       1
      by range            3
    Either-or             2
      ranges overlap      2

The converted sightings are now in out/results/sightings.csv, and the reports are beside it.
`cat ../out/results/members/ann.txt` shows Ann's:

    Life list of Ann
    5 species before the revisions, 4 after.

    Gained
      Eurasian Wren, from Winter Wren
      Pacific Wren, from Winter Wren

    Lost
      Thayer's Gull, now Iceland Gull
      Winter Wren, now Eurasian Wren; Pacific Wren

    No longer certain
      Western Scrub-Jay, now California Scrub-Jay or Woodhouse's Scrub-Jay

    Under a new name
      Gray Jay, now Canada Jay

    Either-or records, which don't count
      California Scrub-Jay or Woodhouse's Scrub-Jay (ranges overlap): sighting 6

## Running it on your own files
Give the revisions oldest first. `--sensitive`, `--adopted` and `--gaps` are optional, and `--out`
is a new or empty folder inside one that exists. Read [Limits](#limits) before you publish the
results, and see [what's proved and what's tested](#whats-proved-and-whats-tested) for how far to
trust them.

If members kept posting after the forum changed its names, give `--adopted`. Without that or a
`recorded_under` column, every record is taken to use the list from before the first revision,
whatever its date.

The exit code is 1 for a mistake in a file, which is reported by its line, 2 for a wrong option or
an unreadable file, and 3 if the results couldn't be saved. If they were saved but the totals or
gaps couldn't be printed, it's 101, or 141 for a closed pipe.

With five revisions, two million sightings take about 11 seconds and 2 GB of memory. That was
measured on the forum that test/large.sh makes, with `SIGHTINGS=2000000`.

## What goes in
Every file is CSV in UTF-8, with a header row. example/ has one of each, apart from the adopted
days.

**Sightings** need all eight of these columns. Any others are carried along.

| Column | What it holds |
|-|-|
| id, member | An id that no other row has, and whose sighting it is |
| species | A name, or `A \| B` if the observer couldn't tell |
| subspecies | Spelled as in the revisions, or empty |
| date | `2019-05-31`, `2019-05`, `2019` or empty |
| region | A code from widest to narrowest, such as `US` or `US-CA-085`, or empty |
| count | A whole number, or `X` or empty if there was no count |
| hidden | `yes` if the location is hidden, and otherwise `no` or empty |

**Add a column `recorded_under` when a date would put a record on the wrong list.** That happens
when a member enters an old notebook under new names: without it, a Winter Wren of 2005 is split
again. It also settles a vague date, or marks a late record that still used an older list. It names
the last revision that the record uses, adopted or not, or says `none`, in lower case. Unless it's
empty, it outranks the date, and it works without `--adopted`. It's carried along like any extra
column, so it's blank in a hidden sighting's row.

**Adopted days** have `revision` and `date`, which is the full day when the forum began using it:

    revision,date
    2010,2010-08-01
    2018,2018-08-15

A record from that day on uses that revision and all earlier ones. Here and in `recorded_under`, a
revision is named by its file, as in the ranges. Rows come in any order, and the last revisions may
be left out if they were never adopted. Two may share a day, but none may come before its
predecessor.

**A revision** has a line for each way that a name goes, under `from` and `to`. A split has several
lines with one `from`, including one for the old name if that lives on. A lump has several with one
`to`. A name that isn't under `from` stays as it is. Two more columns are optional:
- `subspecies` sends birds of that subspecies along that line.
- `new_subspecies` says which subspecies a lumped species becomes, as in `Baltimore Oriole` to
  `Northern Oriole` as `galbula`. If a later revision splits them again, that goes before the range.

**Ranges** have `species`, `region` and `months`, which is `all` or a list such as `Nov-Mar May` or
`11-3 5`. A span such as `3-Nov`, with a number and a name, is refused, since a spreadsheet may have
made it from `11-3`. A region covers those inside it. Ranges describe the final list. To give one
for a species as an earlier revision left it, name that revision's file in a `revision` column, as
in `2010`.

A row also counts on every earlier or later list with no change to its species in between, and rows
that count on one list add together. A revision changes a species if a line leads from it to another
name, or to it from another.

The file may cover every species, so a row is ignored if its name is in no revision and no sighting
was recorded under it. But a misspelled row shrinks a range, and can settle a split wrongly. So a
warning lists the first 20 such names in sorted order, and counts the rest. **A misspelling is
easiest to spot when the file has only the revised species.**

**Sensitive species** are listed under `species`, by old or new names. A sighting is hidden if it's
marked so, or if it has or had one of these names, even as one side of an either-or. It had every
name on any way through the revisions from its recorded name to a species that it ends as, whether
or not that name lives on. Ways that its subspecies or a range ruled out don't count. But if a
revision takes a sensitive name away while the sighting may still be that species, it's hidden even
if that way is ruled out afterward. A revision that the record skips hides nothing, and a record
that may be on several lists is hidden if any of them hides it.

**A sighting is also hidden if a recorded name contains a sensitive one,** with no letter directly
before or after it. So Gray Jay hides "Gray Jay?" and "Blue Jay/Gray Jay", and Bittern hides Little
Bittern, but Ruff doesn't hide Ruffed Grouse. That doesn't change the species: "Gray Jay?" goes
through no revision of Gray Jay.

**List a sensitive bird's new name as sensitive too.** If Gray Jay is listed and renamed Canada Jay,
a sighting that was recorded as "Canada Jay" stays public, since the files can't tell that from a
lump into a common species. A warning lists each name that a public sighting was recorded under,
even as one side of an either-or, and that the revisions lead to from a sensitive one. That may take
several steps, by any lines, whatever the subspecies or ranges.

**Hyphens.** In a species' or subspecies' name, a hyphen of any kind counts as a space. So "Scrub
Jay" is "Scrub-Jay", but "Scrubjay" is another name, and a name of only hyphens is empty. A revision
that changes only hyphens or case sets the spelling, and its sightings are "unchanged".

## Which revisions a record goes through
A record skips the revisions that it already uses, and their ranges, and goes through the rest. If
none changes it, it's "unchanged".

**Old habits.** A record does go through a revision that it uses, and all later ones, if that shows
an old habit in one of these ways. If two do, it starts at the earlier. Each side of an either-or is
judged separately.
- Of the revisions that it uses, this is the last with its name under `from` or `to`, and the name
  isn't under `to` there, as with a Gray Jay of 2021.
- This is the last in which lines from its name give its subspecies, and none of those lines keeps
  the name, as with a Winter Wren, `pacificus`, of 2021. That's no habit if later revisions that it
  uses lead from those lines' successors back to the name, by any lines.

**Vague dates.** A date such as `2010`, or an empty one, allows every list that was in use on any of
its days, and the record is converted from each. If all give the same species, the reason is the
earliest list's. Otherwise it's an either-or record of them all, with the reason "list unknown",
unless it was recorded as either-or.

**Life lists.** A name is left off a member's list before if each of their records of it certainly
skips revisions that, with no split, turned their record of another name into it. So Gray Jay in
2015 and Canada Jay in 2019 are one species before and after, "Under a new name". Thayer's Gull and
Iceland Gull, both from before their lump, are still two before. Either-or recordings play no part.

## How a split is settled
1. If the split names the sighting's subspecies, only those lines count. If not, but a later
   revision names it under `subspecies`, only the successors that lead there count.
2. If any successor that's left is in range for that region and month, those that are out of range
   are dropped. One that has no range in the file is never dropped.
3. If several remain after the last revision, the sighting is an either-or record of them.

**A range never makes an either-or recording certain.** If, leaving ranges aside, two of its names
can end as the same species, no range is used for that record. That's judged from each list that it
may be on. A subspecies or a lump can still make it certain, and ranges still narrow
`Winter Wren | House Wren`.

**A hidden location settles a split like any other.** The place stays private, but the new name is
public, and shows whose range the bird was in.

## What comes out
| File | What it holds |
|-|-|
| sightings.csv | Every sighting, in order, with its new `species`, its `original_species`, `either_or`, and `conversion`, which says how it was settled or why it wasn't. A hidden sighting's region and extra columns are blank |
| hidden-locations.csv | Those cells, by id. Keep this file private |
| members/NAME.txt | One member's report, which has no places in it |
| members.csv | Each member's totals, and which report is theirs |

The CSV files are for a database, so cells are copied exactly, even those that a spreadsheet would
run as formulas.

## Where the ranges fall short
After the totals, `--gaps` prints a list to post on the forum, so that members can help to fill in
the ranges. It changes no saved file, total or warning.

    Outside every range
      Pacific Wren or Winter Wren in US-TX: 3 sightings
      Pacific Wren or Winter Wren in a hidden location: 2 sightings
      American Goshawk or Eurasian Goshawk in MX-SON: 1 sighting

It counts each sighting whose `conversion` is "outside every range", even with a count of 0, so it
adds up to that number in the totals. If there are none, there's no list. Sightings share a line if
they have the same new species and the same region, and `US-TX` and `US-TX-201` are two regions. The
line with the most comes first. Ties go by the species and then the region, by character code.

**The list never shows a hidden sighting's region.** Whether it's hidden by its mark or by a
sensitive name, it's counted "in a hidden location", with the other hidden ones of the same species.
To fill in those ranges yourself, look up their ids from sightings.csv in hidden-locations.csv.

## Limits
These can give away a place:
- **Another spelling of a sensitive name is public.** Gray Jay doesn't hide "Grey Jay" or "Gray
  Jays", so list those too.
- **A sensitive bird's new name is public unless it's listed.** The run warns, but exits with 0.
- **A name with something added is only hidden by the names in it.** "Canada Jay?" isn't hidden by
  Gray Jay, nor "Winter Wren?" by Pacific Wren, and neither gets the warning about new names.
- **A hidden sighting keeps its member and date,** so their public sightings of that day may show
  where it was.
- **A hidden sighting still says why it's either-or.** Like its new names, that reason can narrow
  down its place, since "ranges overlap" may be true of only a small area.
- **A damaged file passes if it's still valid CSV.** One that's cut off before a last `yes` under
  `hidden` publishes that place. Two lone `"` marks make one cell of the rows between them, which
  are lost, and their places may be published.
- **Revisions in the wrong order can pass,** as when `v*.csv` puts v10 before v9. A sighting can
  then miss a split, and the sensitive name that it leads to.

These can settle a species wrongly:
- **There's no checklist,** so a misspelled name, a "Gray Jay?" or a "gull sp." counts as a species.
- **A misspelled `from`** on one line of a split in two makes it a renaming.
- **A misspelled `recorded_under` heading** is just an extra column, so records may be split again.
- **A range under a revision from before its species existed** is ignored, with no warning.
- **A wide region fits any range inside it.** A wren in `US` is certain if only one wren has a range
  anywhere there. A region such as `unknown` or `US CA` is a place outside every range.
- **A lump that's undone can overrule the observer.** If Thayer's Gull is lumped into Iceland Gull
  and split off again, an Iceland Gull from before the lump can become a Thayer's by range. To
  prevent that, give the name that lives on its own line in the lump, with a `new_subspecies` that
  the split names.
- **A line with no subspecies doesn't stand for all the others.** If `kumlieni` goes to Kumlien's
  Gull and a plain line to Iceland Gull, a `glaucoides` can become either by range. A subspecies
  that no revision names decides nothing, and gets its warning. To make it decide, give it a line.
- **Only the `subspecies` column shows which way a recorded subspecies goes.** A later lump's
  `new_subspecies` doesn't. So a Herring Gull that's recorded as `thayeri` is settled by range if
  just the later lump of Thayer's Gull mentions `thayeri`.
- **After a split, a subspecies settles a recorded either-or in one direction only.** With
  `--adopted`, a `Winter Wren | Pacific Wren` of 2021 is a Pacific Wren if it's `pacificus`, but
  stays either-or if it's `hiemalis`.

These affect a member's report:
- **A life list goes by names,** so a name that's reused for another bird counts as the same
  species. If A is renamed B and C is renamed A, a member with both has gained B and lost C.
- **Recording one bird before and after its split shows as a loss.** With `--adopted`, a member with
  a Winter Wren of 2005 and a Pacific Wren of 2021, both in US-CA, goes from 2 species to 1.
- **A report can say that a member gained "Canada Jay, from Canada Jay".** Say that Gray Jay is
  renamed Canada Jay, which is later split, and a member has an old Gray Jay and a Canada Jay from
  after the split. Canada Jay is left off their list before, since that record skips the renaming.
  If their Gray Jay goes the other way at the split, Canada Jay then counts as gained.

## What's proved, and what's tested
These rules are proved for any input once it has been read, in a run that doesn't crash. **Looking
up whether a bird is in range is only tested,** and the rules take its answer on trust.

This is proved of sightings and hidden locations:
- No sighting is lost or doubled. Whatever is in the cells, sightings.csv has one row for each, in
  order, with its id, member, original name, subspecies, date and count as they were written.
- A sighting is hidden if it was marked so, or if a sensitive name is its recorded one, its new one
  or on any way between them that wasn't ruled out. It's also hidden if a recorded name contains a
  sensitive one as whole words. Telling where a word may start or end is only tested.
- A hidden sighting's row says so, and its location's cells are empty. hidden-locations.csv has
  every one of those cells, by id, and no other sighting's.
- Hiding a sighting doesn't change its species or its count.

This is proved of which revisions a record goes through:
- A date allows just the lists that were in use on one of its days. Working out those days, and
  letting `recorded_under` outrank them, are only tested.
- A record skips the revisions that it already uses, unless it shows an old habit. Then it starts at
  the earliest that shows one.
- A record that may be on several lists has just the species that any of them gives, and is hidden
  if any of them hides it.

This is proved of how a split is settled, from each list that a record may be on:
- A sighting only ends as a species that the revisions lead to. Wherever it was seen, it never goes
  against its recorded subspecies (step 1 above).
- Nor does it go against a subspecies that a lump gave it, unless no successor suits both that one
  and those that it had before.
- Nothing is guessed. A way through the revisions is only ruled out by a range, by the recorded
  subspecies or by one from a lump on that way. A row says that it's either-or just when several
  species are left.
- Of the successors that a bird's subspecies leave in a revision, one that's out of range is dropped
  just when another is in range. But none is if two recorded names can end as the same species.
- A range never makes an either-or recording certain. One that's certain would be the same species
  wherever it was seen.

This is proved of life lists:
- Every member gets a report. Which species they gained, lost or can no longer be sure of is exactly
  right for their own converted sightings, apart from any name that's left off their list before.
- A name is only left off under the rule in "Life lists" above. Finding every name that should be
  left off is only tested.
- An either-or record or a count of 0 puts no species on a life list.
- A loss and a gain only count as a new name if the very same records were certainly the old species
  and are certainly the new one, not counting those left off for repeating them.

This is proved of `--gaps`, warnings and saving:
- `--gaps` counts each sighting whose `conversion` is "outside every range" once, under its new
  species, and counts no other. Its lines add up to that number, and go from most to fewest.
- A region's count is of just the public sightings there, and a line only names a region where a
  public sighting was.
- The warning about a sensitive bird's new names has just those that a public sighting was recorded
  under and that the revisions lead to from a sensitive one. The warning about misspelled ranges has
  just the names in that file that no revision or sighting has.
- A run writes no files but by saving one folder, and doesn't print its totals unless that worked.

The following jobs are only tested. They're tried on examples, and on generated forums against a
plain model, which gives every row, report, total and warning.
- A range is looked up correctly, from the rows of the ranges that apply to each revision.
- A sighting's new species is written out with each side of an either-or, and each is spelled right.
- If a bird's subspecies contradict each other, the right successors are kept of those that the
  first one allows.
- A name on a ruled-out way hides a sighting just when a revision took it away first, and nothing
  else is hidden.
- The `conversion` cell gives the right reason, which decides whether a sighting counts as outside
  every range.
- The totals and the other three warnings are right, and the two warnings above are spelled and
  printed correctly.
- A mere new name is reported as one, unless a revision reuses the name (see Limits). A member's
  changes become the right words in their report, and the right numbers in members.csv.
- `--gaps` prints each count with its own species and region, puts ties in order, agrees with the
  printed totals, and changes nothing else that a run saves or says.
- The command passes each step's results to the next, and saves each text under the right name.

These are also only tested, in other ways:
- The options and the files are read correctly, including which cells count as a location. The
  sightings are tried with generated text in their cells and their columns in any order.
- Two ways of typing a name match, which hiding by a sensitive name depends on. Generated forums
  give the same species and hide the same places with a hyphen or a space in any gap.
- Adding a revision about other birds changes no sighting's species or reason, or whether it's
  hidden. One is put anywhere in the chains of generated forums.
- A hidden place is in no report or message. Two that settle a split alike give the same public
  files, list of gaps, messages and refusals.
- The results appear whole or not at all, even with simulated kills, power cuts and disk failures.
  They overwrite nothing, and other users can't read the hidden locations.

## Working on it
`stet prove --thorough` proves the claims, and `stet test --thorough --scripts` runs the tests.
NOTES.md has the rules that must always hold, and the small ones that aren't given here.

Start reading at `run` in src/main.stet. A record is converted by `resolve` in src/verdicts.stet,
which finds where each recorded name starts (starts.stet and habits.stet) and follows it through the
revisions (journey.stet), one at a time (bird.stet and subspecies.stet). The code says `Version` for
what this page calls a list.

A module's tests are beside it. Those in src/main.tests and src/end_to_end/ run the whole command,
and src/model.tests is the plain model, which must share no code with the program.

# resight

Moves a birding forum's sightings onto a revised species list. It follows each sighting through a
chain of revisions, settles splits by subspecies first and by region and month second, and tells
each member which species they gained, lost or can no longer claim with certainty.

    stet release -o out/resight
    cd example
    ../out/resight --sightings sightings.csv --ranges ranges.csv --sensitive sensitive.csv \
      --out ../out/results 2010.csv 2018.csv 2023.csv
    cat ../out/results/members/ann.txt

Give the revisions oldest first. `--sensitive` is optional, and `--out` is a new or empty folder
inside one that exists.

All records have to use the list from before the first revision, whatever their dates. If the forum
changed lists partway, convert each part with its own chain.

The exit code is 1 for a mistake in a file, which is reported by its line, 2 for a wrong option or
an unreadable file, and 3 if the results couldn't be saved. Two million sightings take about 16
seconds and 2 GB of memory.

## What goes in
Every file is CSV in UTF-8, with a header row. example/ has one of each.

**Sightings** need all eight of these columns. Any others are carried along.

| Column | What it holds |
|-|-|
| id, member | An id that no other row has, and whose sighting it is |
| species | A name, or `A \| B` if the observer couldn't tell |
| subspecies | Spelled as in the revisions, or empty |
| date | `2019-05-31`, `2019-05`, `2019` or empty |
| region | A code from widest to narrowest, such as `US` or `US-CA-085`, or empty |
| count | A whole number, or `X` or empty if there was no count |
| hidden | `yes` if the location is hidden, and otherwise `no` or empty |

**A revision** has a line for each way that a name goes, under `from` and `to`. A split has several
lines with one `from`, including one for the old name if that lives on. A lump has several with one
`to`. A name that isn't under `from` stays as it is. Two more columns are optional:
- `subspecies` sends birds of that subspecies along that line.
- `new_subspecies` says which subspecies a lumped species becomes, as in `Baltimore Oriole` to
  `Northern Oriole` as `galbula`. If a later revision splits them again, that goes before the range.

**Ranges** have `species`, `region` and `months`, which is `all` or a list such as `Nov-Mar May` or
`11-3 5`. A region covers those inside it. Ranges describe the final list. To give one for a species
as an earlier revision left it, name that revision's file in a `revision` column, as in `2010`.

**Sensitive species** are listed under `species`, by old or new names. A sighting is hidden if it's
marked so, or if it has or had one of these names, even as one side of an either-or. It had every
name on any way through the revisions from its recorded name to a species that it ends as, whether
or not that name lives on. Ways that its subspecies or a range ruled out don't count. But if a
revision takes a sensitive name away while the sighting may still be that species, it's hidden even
if that way is ruled out afterward.

## How a split is settled
1. If the split names the sighting's subspecies, only those lines count. If not, but a later
   revision names it, only the successors that lead there count.
2. If any successor that's left is in range for that region and month, those that are out of range
   are dropped. One that has no range in the file is never dropped.
3. If several remain after the last revision, the sighting is an either-or record of them.

**A hidden location settles a split like any other.** The place stays private, but the new name is
public, and shows whose range the bird was in.

## What comes out
| File | What it holds |
|-|-|
| sightings.csv | Every sighting, in order, with its new `species`, its `original_species`, `either_or`, and `conversion`, which says how it was settled or why it wasn't. A hidden sighting's region and extra columns are blank |
| hidden-locations.csv | Those cells, by id. Keep this file private |
| members/NAME.txt | One member's report, which has no places in it |
| members.csv | Each member's totals, and which report is theirs |

The CSV files are for a database, so cells are copied exactly, even those that a spreadsheet would
run as formulas.

## What's proved, and what's tested
Proved, for any input once it has been read:
- Converting loses, doubles and alters no sighting. The row that's made for each has its id, member,
  original name and count as they were written.
- A sighting is hidden if it was marked so, or if a sensitive name is its recorded one, its new one
  or on any way between them that wasn't found to be ruled out. A hidden sighting's row says so, and
  its location's cells are empty.
- The species and the count in a sighting's row don't depend on whether it's hidden.
- In each revision, a bird only becomes a successor of something it may have been. A bird of one
  species, whose recorded subspecies that revision names, goes where those lines say, wherever it was
  seen. A bird with no subspecies keeps every successor that wasn't found to be out of range.
- Given a member's records, the species that are found to be gained, lost and no longer certain are
  exactly right, and an either-or record puts no species on a life list.

Only tested, by examples and against a plain model on generated forums:
- Reading and writing the CSV, including which cells count as a location.
- Looking up a range, joining the revisions into a chain, and which ways a subspecies rules out when
  a lump gave it or only a later revision names it.
- That a name on a ruled-out way hides a sighting just when a revision took it away first, and that
  nothing else is hidden.
- Gathering each member's records, telling a new name from a loss and a gain, and the report's words.

It's also tested, with simulated kills, power cuts and disk failures, that the results appear whole
or not at all.

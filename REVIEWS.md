# Reviews

Both bugs below are fixed, as are points 1 (apart from "Grey Jay") and 4 of the first review, and
point 2 of the second. The owner has kept the other points as built.

## 2027-01-07, at 039cd9b

### Bug: a revision about other birds changes which ranges count
The wrens' ranges are for the list of 2010, apart from one row that was added for the final list.

    2010.csv       from,to,subspecies
                   Winter Wren,Winter Wren,hiemalis
                   Winter Wren,Pacific Wren,pacificus

    2018.csv       from,to
                   Gray Jay,Canada Jay

    ranges.csv     species,region,months,revision
                   Pacific Wren,CA-BC,all,2010
                   Winter Wren,US-NY,all,2010
                   Winter Wren,CA-BC,May-Aug,

    sightings.csv  id,member,species,subspecies,date,region,count,hidden
                   1,Ann,Winter Wren,,2008-06-01,CA-BC,1,no
                   2,Bo,Winter Wren,,2008-06-01,US-TX,1,no

    resight --sightings sightings.csv --ranges ranges.csv --out results --gaps 2010.csv 2018.csv

**The right answer** is the one that the program gives with 2010.csv alone. 2018.csv names no wren,
so the wrens "as an earlier revision left" them are the wrens of the final list. The file puts both
in CA-BC in June, and SPEC.md says that a sighting that fits several stays either-or.

| | Right | What it did |
|-|-|-|
| Ann's wren | Either-or, "ranges overlap" | Certainly Pacific Wren, "by range" |
| Ann's report | Winter Wren is no longer certain | Gained Pacific Wren, and lost Winter Wren |
| Bo's wren | "outside every range" | "range not supplied" |
| `--gaps` | A line for US-TX | No list |
| Warnings | None | "no range was supplied for these successors: Pacific Wren" |

That warning is untrue, and comes from Bo's wren. A false certainty like Ann's gets none. Two more
ways to see it, with the same revisions:
- Leave out the last range, so that every row says `2010`. Bo's wren is still "range not supplied",
  the warning names both wrens, and `--gaps` prints no list.
- Give just `Pacific Wren,US-CA,all,2010` and `Winter Wren,US-NY,all,`. A wren in US-CA should be a
  Pacific Wren, but stays either-or, so its member has neither on their life list.

### For the owner to decide
I saw each of these. None breaks a written rule, but each could hurt a member. Worst first:
1. **A sensitive bird's place is published if its name is written a little differently.** With Gray
   Jay sensitive, "Grey Jay", "Gray Jay?", "Gray Jay (Pacific)", "Gray Jay/Blue Jay" and "Gray Jay
   or Blue Jay" all kept their regions, with no warning. Each also counts as a species on a life
   list, as "gull sp." does. NOTES.md says that such names pass through, but README.md doesn't.
2. **A sensitive bird's new name is public unless it's listed too.** This is as a ticket asked. The
   warning comes with exit code 0, so a script would go on to publish the results.
3. **A misspelled `recorded_under` heading is ignored in silence.** Under "Recorded Under", a Winter
   Wren marked `2010` was split again, and became a Pacific Wren.
4. **Months may be given as `3-Nov`, which is read as March to November.** A spreadsheet can write
   that for README.md's `11-3`, which is November to March. A January wren in both ranges then
   became certain, with no warning.
5. **Some damaged files are still valid CSV, and pass.** If the sightings are cut off just before a
   last cell of `yes` under `hidden`, that place is published. A lone `"` as a ditto mark in two
   rows' `site` makes one cell of the rows between, so they're lost and their hidden places are
   published.
6. **A hidden sighting's new names and reason narrow down its place,** as README.md says.
7. **A region such as `unknown`, `?` or `US CA` counts as a place outside every range,** and is
   posted by `--gaps`. A wide one can settle a split: a wren in `US` was certainly the one with a
   range in `US-CA`, though a wren in `US-TX` stayed either-or.
8. **A report can show a gain or a loss where only a name changed.** Besides README.md's two limits
   (a reused name, and "Canada Jay, from Canada Jay"):
   - Gray Jay in 2015 and Canada Jay in 2019 are "Under a new name", until the member also has an
     undated Canada Jay. Then they've lost Gray Jay, and go from 2 species to 1.
   - If the wrens are split and then lumped as Northern Wren, a member who recorded `hiemalis` has a
     gain and a loss, while one who gave no subspecies has it "Under a new name".

### What I tried, and found nothing wrong with
- 1,500 random forums against a model of my own, with lumps, subspecies, reused names, adopted days,
  vague dates and final ranges. It checked the species, the list of gaps, the sums in members.csv,
  and that all that must be hidden is. Shuffling the rows of all files but the sightings changed
  nothing.
- Byte-order marks, CR and CR LF, repeated and empty headings, short and long rows, a file pasted in
  twice, and the results as input.
- Odd dates and counts, members' names that collide as files, regions with control characters or
  unusual capitals, and misspellings of `--gaps`.
- Input through pipes and links, `--out` as a link, a file or an empty folder, a full standard
  output, and two runs into one folder at once.
- Two million sightings by 1, 500 and 100,000 members took 7 to 12 seconds and up to 2.4 GB. With 25
  revisions that each list all 11,000 species, 100,000 sightings took 2 seconds, or 12 if undated.

## 2027-01-08, at 4ac1198
This looked where the review above didn't. Its bug is still there, and is worse than this one.

### Bug: a range chooses between the names that an observer recorded as either-or
A revision moves one subspecies of Herring Gull to Iceland Gull. Both are species before and after,
and Ann couldn't tell which of the two she saw.

    2010.csv       from,to,subspecies
                   Herring Gull,Herring Gull,
                   Herring Gull,Iceland Gull,thayeri

    ranges.csv     species,region,months
                   Herring Gull,US,all
                   Iceland Gull,GL,all

    sightings.csv  id,member,species,subspecies,date,region,count,hidden
                   1,Ann,Herring Gull | Iceland Gull,,2008-01-12,GL,1,no

    resight --sightings sightings.csv --ranges ranges.csv --out results 2010.csv

**The right answer** is that it stays either-or. NOTES.md says, with no exception, "A range never
chooses between names that the observer recorded as either-or."

| | Right | What it did |
|-|-|-|
| Ann's gull | Both gulls, "recorded as either-or" | Certainly Iceland Gull, "by range", with no warning |
| Ann's report | 0 species before and after | Gained "Iceland Gull, from Herring Gull or Iceland Gull" |

Likewise, a `Winter Wren | Pacific Wren` that goes through the wrens' split becomes a certain Pacific
Wren where only that lives, but stays either-or where only the Winter Wren does.

A plain Herring Gull in GL becomes an Iceland Gull too, so the answer has some logic. If the owner
prefers it, then it's the rule in NOTES.md that's wrong.

### For the owner to decide
I saw each of these, with no warning. None breaks a written rule, but each could hurt a member.
Worst first:
1. **A member's other sightings give away a hidden place.** A hidden row keeps its member and date,
   so Ann's public Mallard at "Old quarry" on the same day shows where her hidden Gray Jay was.
2. **Any later line that keeps a name cancels an old habit, and can publish a sensitive place.** With
   Pacific Wren sensitive, a Winter Wren, `pacificus`, of 2021 becomes a hidden Pacific Wren. If an
   adopted 2018.csv has `Winter Wren,Winter Wren`, as a full checklist would, or lumps another bird
   into it, the record stays a Winter Wren and is public. That follows "Old habits" to the letter.
3. **Revisions in the wrong order can pass.** Say that v9.csv renames Gray Jay to Canada Jay, and
   v10.csv splits the sensitive Oregon Jay from that. With v10.csv first, as `v*.csv` would give
   them, a Gray Jay in US-OR is a certain Canada Jay, and is public.
4. **A misspelled `from` turns a split into a renaming.** With "Western Scrubjay" on just the line to
   Woodhouse's, a Western Scrub-Jay in US-TX is a certain California Scrub-Jay, outside its range.
5. **A range for a name that doesn't exist yet is ignored,** though one for a name that's gone is
   refused. With Pacific Wren's row for US-CA under `2005`, before its split, and its other rows for
   the final list, a wren in both ranges there is a certain Winter Wren.
6. **Recording one bird before and after its split shows as a loss.** With `--adopted`, a member with
   a Winter Wren of 2005 and a Pacific Wren of 2021, both in US-CA, goes from 2 species to 1. The
   rule for life lists leaves out splits, but many long-time members will have such a pair.
7. **A lump that's undone can overrule the observer.** Thayer's Gull is lumped into Iceland Gull as
   `thayeri`, and split off again. An Iceland Gull from before the lump, in Thayer's range, becomes a
   certain Thayer's Gull, and its member loses a species. README.md doesn't say that the name which
   lives on needs its own line with a `new_subspecies`.
8. **A subspecies settles a recorded either-or in one direction only.** With `--adopted`, a
   `Winter Wren | Pacific Wren` of 2021 is a Pacific Wren if it's `pacificus`, but stays either-or if
   it's `hiemalis`.

### What I tried, and found nothing wrong with
- 600 random forums with ranges under each revision, half of them with adopted days. Nothing changed
  when a revision's lines were doubled, or one about other birds was put first or in the middle. A
  member's rows and report were the same without the other members, and their life list was the same
  with every sighting entered twice.
- SIGINT, SIGTERM, SIGHUP and SIGKILL while saving, each followed by another run, a limit on a file's
  size, closed standard streams, and a link in place of the partial folder.
- Empty paths, and an `--out` that's `-`, 250 bytes long, not UTF-8 or the current folder.
- Members called `Con`, `..` or `.git`, and one for nearly every letter, mark and digit outside
  Chinese. Files in Latin-1 and UTF-16, and cells with stray quotes, NUL, Ctrl-Z or line breaks.
- A sightings file of 2.3 GB took 14 seconds and 4.7 GB, and 3.3 million ranges took 5 seconds.
  10,000 sightings through a split into 17 species by 50 subspecies took up to 5 seconds. The slowest
  was 50,000 undated sightings with 60 adopted revisions that each list every species: 50 seconds,
  against 2 if they're dated. That time grows with the square of the revisions.

# Reviews

## 2027-01-07, at 039cd9b

### Bug: a revision about other birds changes which ranges count
The wrens' ranges are for the list of 2010, apart from one row that was added for the final list.

    2010.csv       from,to,subspecies
                   Winter Wren,Winter Wren,hiemalis
                   Winter Wren,Pacific Wren,pacificus

    2018.csv       from,to
                   Gray Jay,Canada Jay

    ranges.csv     species,region,months,revision
                   Pacific Wren,CA-BC,all,2010
                   Winter Wren,US-NY,all,2010
                   Winter Wren,CA-BC,May-Aug,

    sightings.csv  id,member,species,subspecies,date,region,count,hidden
                   1,Ann,Winter Wren,,2008-06-01,CA-BC,1,no
                   2,Bo,Winter Wren,,2008-06-01,US-TX,1,no

    resight --sightings sightings.csv --ranges ranges.csv --out results --gaps 2010.csv 2018.csv

**The right answer** is the one that the program gives with 2010.csv alone. 2018.csv names no wren,
so the wrens "as an earlier revision left" them are the wrens of the final list. The file puts both
in CA-BC in June, and SPEC.md says that a sighting that fits several stays either-or.

| | Right | What it did |
|-|-|-|
| Ann's wren | Either-or, "ranges overlap" | Certainly Pacific Wren, "by range" |
| Ann's report | Winter Wren is no longer certain | Gained Pacific Wren, and lost Winter Wren |
| Bo's wren | "outside every range" | "range not supplied" |
| `--gaps` | A line for US-TX | No list |
| Warnings | None | "no range was supplied for these successors: Pacific Wren" |

That warning is untrue, and comes from Bo's wren. A false certainty like Ann's gets none. Two more
ways to see it, with the same revisions:
- Leave out the last range, so that every row says `2010`. Bo's wren is still "range not supplied",
  the warning names both wrens, and `--gaps` prints no list.
- Give just `Pacific Wren,US-CA,all,2010` and `Winter Wren,US-NY,all,`. A wren in US-CA should be a
  Pacific Wren, but stays either-or, so its member has neither on their life list.

### For the owner to decide
I saw each of these. None breaks a written rule, but each could hurt a member. Worst first:
1. **A sensitive bird's place is published if its name is written a little differently.** With Gray
   Jay sensitive, "Grey Jay", "Gray Jay?", "Gray Jay (Pacific)", "Gray Jay/Blue Jay" and "Gray Jay
   or Blue Jay" all kept their regions, with no warning. Each also counts as a species on a life
   list, as "gull sp." does. NOTES.md says that such names pass through, but README.md doesn't.
2. **A sensitive bird's new name is public unless it's listed too.** This is as a ticket asked. The
   warning comes with exit code 0, so a script would go on to publish the results.
3. **A misspelled `recorded_under` heading is ignored in silence.** Under "Recorded Under", a Winter
   Wren marked `2010` was split again, and became a Pacific Wren.
4. **Months may be given as `3-Nov`, which is read as March to November.** A spreadsheet can write
   that for README.md's `11-3`, which is November to March. A January wren in both ranges then
   became certain, with no warning.
5. **Some damaged files are still valid CSV, and pass.** If the sightings are cut off just before a
   last cell of `yes` under `hidden`, that place is published. A lone `"` as a ditto mark in two
   rows' `site` makes one cell of the rows between, so they're lost and their hidden places are
   published.
6. **A hidden sighting's new names and reason narrow down its place,** as README.md says.
7. **A region such as `unknown`, `?` or `US CA` counts as a place outside every range,** and is
   posted by `--gaps`. A wide one can settle a split: a wren in `US` was certainly the one with a
   range in `US-CA`, though a wren in `US-TX` stayed either-or.
8. **A report can show a gain or a loss where only a name changed.** Besides README.md's two limits
   (a reused name, and "Canada Jay, from Canada Jay"):
   - Gray Jay in 2015 and Canada Jay in 2019 are "Under a new name", until the member also has an
     undated Canada Jay. Then they've lost Gray Jay, and go from 2 species to 1.
   - If the wrens are split and then lumped as Northern Wren, a member who recorded `hiemalis` has a
     gain and a loss, while one who gave no subspecies has it "Under a new name".

### What I tried, and found nothing wrong with
- 1,500 random forums against a model of my own, with lumps, subspecies, reused names, adopted days,
  vague dates and final ranges. It checked the species, the list of gaps, the sums in members.csv,
  and that all that must be hidden is. Shuffling the rows of all files but the sightings changed
  nothing.
- Byte-order marks, CR and CR LF, repeated and empty headings, short and long rows, a file pasted in
  twice, and the results as input.
- Odd dates and counts, members' names that collide as files, regions with control characters or
  unusual capitals, and misspellings of `--gaps`.
- Input through pipes and links, `--out` as a link, a file or an empty folder, a full standard
  output, and two runs into one folder at once.
- Two million sightings by 1, 500 and 100,000 members took 7 to 12 seconds and up to 2.4 GB. With 25
  revisions that each list all 11,000 species, 100,000 sightings took 2 seconds, or 12 if undated.

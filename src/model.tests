// A slow, plain version of the rules in README.md, which uses none of the program's code. It makes
// up small forums in which splits, lumps and ranges often meet.
import random { Rng }

pub const species: List<Text> = ["A", "B", "C", "D", "E"]
const annotated: List<Text> = ["A?", "AB", "B/C", "C D", "DE (E)"]
const recordable: List<Text> = (species + annotated).sorted()
const misspellings: List<Text> = ["Aa", "AA", "b b", "Cc"]
const subspecies: List<Text> = ["", "", "x", "y"]
const regions: List<Text> = ["N", "N-1", "N-1-1", "N-11", "S"]

data Move { from: Text, subspecies: Text, to: Text, new_subspecies: Text }
data Area { species: Text, region: Text, first: Int, last: Int }
data Year { moves: List<Move>, areas: List<Area> }

// A month of 0 isn't known, and nor is a count of none. Each of `lists` is a number of revisions
// that the record may use.
data Seen {
  member: Text,
  species: List<Text>,
  subspecies: Text,
  region: Text,
  month: Int,
  count: Int?,
  is_hidden: Bool,
  drawn_date: Text? = none,
  recorded_under: Text = "",
  lists: List<Int> = [0],
}

// `adopted` has the days when the first revisions came into use, if records may use any.
pub type Forum { years: List<Year>, seen: List<Seen>, sensitive: Text, adopted: List<Text>? = none }

fn pick(edit rng: Rng, choices: [Text]) -> Text { choices[rng.below(choices.size)] }

pub fn Forum.new(seed: u64, sensitive: Str) -> Forum {
  var rng = random.new(seed), years = List<Year>(), current = species
  for _ in 0..=rng.below(5) {
    var moves = List<Move>(), areas = List<Area>()
    for from in current {
      // The program refuses a species whose every line has a subspecies and the same successor.
      for line in 0..rng.below(4) {
        moves.push(Move {
          from,
          subspecies: if line == 0 { "" } else { pick(edit rng, subspecies) },
          to: pick(edit rng, species),
          new_subspecies: pick(edit rng, subspecies),
        })
      }
    }

    current = species.filter(name => current.any(from => leads_to(moves, from, name)))
    for _ in 0..rng.below(12) {
      is_misspelled = rng.below(9) == 0
      areas.push(Area {
        species: pick(edit rng, if is_misspelled { misspellings } else { current }),
        region: pick(edit rng, regions),
        first: rng.below(12) + 1,
        last: rng.below(12) + 1,
      })
    }

    years.push(Year { moves, areas })
  }

  var seen = List<Seen>()
  for _ in 0..rng.below(20) {
    var recorded: List<Text> = [pick(edit rng, species)]
    if rng.below(6) == 0 { recorded.push_unique(pick(edit rng, species)) }
    seen.push(Seen {
      member: pick(edit rng, ["ann", "bo"]),
      species: recorded,
      subspecies: pick(edit rng, subspecies),
      region: pick(edit rng, regions + [Text("")]),
      month: rng.below(13),
      count: if rng.below(9) == 0 { none } else { rng.below(9) },
      is_hidden: rng.below(6) == 0,
    })
  }

  // Many forums have ranges for the final list only, so a way may be ruled out long after it began.
  if rng.below(2) == 0 {
    for at in 0..years.size - 1 { years[at].areas.clear() }
  }

  Forum { years, seen, sensitive }
}

pub fn Forum.forget_subspecies(edit self) {
  for edit seen in @seen { seen.subspecies = "" }
  for edit year in @years {
    for edit move in year.moves { move.new_subspecies = "" }
  }
}

// Has members write more than a bare name.
pub fn Forum.annotate(edit self, edit rng: Rng) {
  for edit seen in @seen {
    if rng.below(2) == 0 {
      seen.species[rng.below(seen.species.size)] = pick(edit rng, annotated)
    }
  }
}

// Gives each species a range where nobody goes, so that many sightings are outside them all.
pub fn Forum.shrink_ranges(edit self) {
  var current = species
  for edit year in @years {
    current = species.filter(name => current.any(from => leads_to(year.moves, from, name)))
    year.areas = current.map(name => Area { species: name, region: "W", first: 1, last: 12 })
  }
}

const adoption_days: List<Text> = [
  "2019-12-31", "2020-01-01", "2020-03-01", "2020-03-15", "2020-03-31", "2020-12-31", "2021-01-01",
]

const dates: List<Text> = adoption_days
  + [Text(""), "2019", "2020", "2021", "2020-01", "2020-03", "2020-12", "2020-03-14", "2021-06-01"]

// It makes no difference that some of these days aren't real.
fn calendar() -> List<Text> {
  List.filled_by(3 * 12 * 31, at => {
    "{2019 + at / (12 * 31)}-{(at / 31 % 12 + 1).zero_pad(2)}-{(at % 31 + 1).zero_pad(2)}"
  })
}

// Has the forum adopt some of its revisions, and its members keep posting.
pub fn Forum.draw_lists(edit self, edit rng: Rng) {
  var adopted = List<Text>()
  for _ in 0..max(rng.below(@years.size + 1), rng.below(@years.size + 1)) {
    adopted.push(pick(edit rng, adoption_days))
  }

  adopted.sort()
  days = calendar()
  for edit seen in @seen {
    date = pick(edit rng, dates)
    seen.drawn_date = date
    seen.month = if date.size > 4 { date[5..7].to_int() else panic("it's a month") } else { 0 }
    if rng.below(4) == 0 {
      used = rng.below(@years.size + 1)
      seen.recorded_under = if used == 0 { "none" } else { "{used - 1}" }
      seen.lists = [used]
    } else {
      in_use =
        days.filter(day => day.starts_with(date)).map(day => adopted.count(its => its <= day))
      seen.lists = Set.of(in_use).keys()
    }
  }

  @adopted = adopted
}

// Puts in a revision, anywhere, that changes only birds that nobody saw. Like a full checklist, it
// may list others too. Only ask for files afterward.
pub fn Forum.add_unrelated_revision(edit self, edit rng: Rng) {
  at = rng.below(@years.size + 1)
  on_list = species.filter(name => species.any(from => is_way(@years[..at], from, name)))
  var moves = on_list.filter(_ => rng.below(2) == 0).map(name => plain_move(name, name))
  moves.extend([plain_move("X", "Y"), plain_move("X", "Z")])

  // A range for the final list describes whichever revision comes last.
  var areas = List<Area>()
  if at == @years.size {
    edit final = @years[at - 1].areas
    areas = final.split_off(rng.below(final.size + 1))
  }

  @years.insert(at, Year { moves, areas })
  if edit @adopted is some(days) and at <= days.size {
    fitting = adoption_days.filter(day => (days[..at] + [day] + days[at..]).is_sorted())
    days.insert(at, pick(edit rng, fitting))
  }

  for edit seen in @seen {
    if seen.recorded_under.to_int() is some(last) and last >= at {
      seen.recorded_under = "{last + 1}"
    }
  }
}

const gaps: List<Text> = [" ", "-", "\u{2011}", " – ", "--"]

// Makes three words of a name, with a space or a hyphen in each gap. An empty name is just the
// gaps.
fn spell_out(edit name: Text, edit rng: Rng) {
  name = "{name}{pick(edit rng, gaps)}{name}{pick(edit rng, gaps)}{name}"
}

// Spells out each mention of a species or subspecies in its own way. The model compares names
// exactly, so ask it for results before this, and only for files afterward.
pub fn Forum.vary_hyphens(edit self, edit rng: Rng) {
  spell_out(edit @sensitive, edit rng)
  for edit year in @years {
    for edit area in year.areas { spell_out(edit area.species, edit rng) }
    for edit move in year.moves {
      spell_out(edit move.from, edit rng)
      spell_out(edit move.subspecies, edit rng)
      spell_out(edit move.to, edit rng)
      spell_out(edit move.new_subspecies, edit rng)
    }
  }

  for edit seen in @seen {
    for edit name in seen.species { spell_out(edit name, edit rng) }
    spell_out(edit seen.subspecies, edit rng)
  }
}

// Returns the forum as it was after each revision. Each list keeps all of the ranges that count on
// it, since a row under a later revision can show that a bird was never certain.
pub fn Forum.history(self) -> List<Forum> {
  List.filled_by(@years.size, last => {
    var so_far = Forum { ..self, years: @years[..last + 1] }
    so_far.years[last].areas.append(species.flat_map(name => @range(last, name)))
    so_far
  })
}

fn plain_move(from: Str, to: Str) -> Move { Move { from, subspecies: "", to, new_subspecies: "" } }

fn moves_of(moves: [Move], from: Text) -> List<Move> {
  own = moves.filter(move => move.from == from)
  if own.is_empty() { [plain_move(from, from)] } else { own }
}

fn leads_to(moves: [Move], from: Text, to: Text) -> Bool {
  moves_of(moves, from).any(move => move.to == to)
}

fn comes_up(years: [Year], name: Text, one: Text) -> Bool {
  year = years.first() else return false
  moves_of(year.moves, name)
    .any(move => move.subspecies == one or comes_up(years[1..], move.to, one))
}

// The best successors go against the first subspecies least, then the second, and so on.
fn ways_on(years: [Year], name: Text, known: [Text]) -> List<Move> {
  own = moves_of(years[0].moves, name)
  best = own.filter(move => {
    own.all(other => support(years, move, known) >= support(years, other, known))
  })

  named = known.first_where(one => best.any(move => move.subspecies == one)) else return best
  best.filter(move => move.subspecies == named)
}

// Says for each subspecies whether it points to this move's successor.
fn support(years: [Year], move: Move, known: [Text]) -> List<Bool> {
  known.map(one => {
    naming = moves_of(years[0].moves, move.from).filter(line => line.subspecies == one)
    if naming.is_empty() {
      comes_up(years[1..], move.to, one)
    } else {
      naming.any(line => line.to == move.to)
    }
  })
}

fn Year.changes(self, name: Text) -> Bool {
  @moves.any(move => (move.from == name) != (move.to == name))
}

// Returns the rows that count for a species on the list that the revision at `list` leaves.
fn Forum.range(self, list: Int, name: Text) -> List<Area> {
  var found = List<Area>()
  for own, year in @years {
    between = @years[min(own, list) + 1..max(own, list) + 1]
    if between.any(other => other.changes(name)) { continue }
    found.append(year.areas.filter(area => area.species == name))
  }

  found
}

fn Forum.has_range(self, list: Int, name: Text) -> Bool { not @range(list, name).is_empty() }

fn Forum.is_in_range(self, list: Int, name: Text, seen: Seen) -> Bool {
  @range(list, name).any(area => {
    (listed, here) = ("{area.region}-", "{seen.region}-")
    (listed.starts_with(here) or here.starts_with(listed))
      and (seen.month == 0
        or (seen.month - area.first + 12) % 12 <= (area.last - area.first + 12) % 12)
  })
}

// A whole way from the recorded name, and the subspecies that the bird has by that way.
data Trail { names: List<Text>, known: List<Text> }

fn Trail.name(self) -> Text { @names[@names.size - 1] }

fn Trail.then(self, name: Text, given: Text) -> Trail {
  Trail { names: @names + [name], known: @known + [given].filter(one => one != "") }
}

// Returns the first revision that one side of a record goes through.
fn Forum.start(self, name: Text, seen: Seen, used: Int) -> Int {
  years = @years[..used]
  min(old_name(years, name) else used, old_subspecies(years, name, seen.subspecies) else used)
}

fn old_name(years: [Year], name: Text) -> Int? {
  at = try years.find_last_where(
    year => year.moves.any(move => move.from == name or move.to == name)
  )
  if years[at].moves.any(move => move.to == name) { none } else { at }
}

fn old_subspecies(years: [Year], name: Text, one: Text) -> Int? {
  if one == "" { return none }
  for at, year in reverse years {
    naming = year.moves.filter(move => move.from == name and move.subspecies == one)
    if naming.is_empty() { continue }
    for end in at + 1..=years.size {
      if naming.any(move => is_way(years[at + 1..end], move.to, name)) { return none }
    }

    return at
  }

  none
}

// The species that a sighting may be, why, and every name that would hide it.
data Outcome { species: List<Text>, conversion: Text, hiding: List<Text> }

fn Forum.outcomes(self, seen: Seen) -> List<Outcome> {
  seen.lists.map(used => {
    unplaced = Seen { ..seen, region: "" }
    ends = seen.species.flat_map(name => {
      @outcome_from(Seen { ..unplaced, species: [name] }, used).species
    })

    @outcome_from(if Set.of(ends).size < ends.size { unplaced } else { seen }, used)
  })
}

fn Forum.outcome(self, seen: Seen) -> Outcome {
  by_list = @outcomes(seen)
  Outcome {
    species: recordable.filter(name => by_list.any(one => one.species.has(name))),
    conversion: if by_list.all(one => one.species == by_list[0].species) {
      by_list[0].conversion
    } else if seen.species.size > 1 {
      "recorded as either-or"
    } else {
      "list unknown"
    },
    hiding: by_list.flat_map(one => one.hiding),
  }
}

const non_letters = ascii_set(" ?/()")

fn Forum.outcome_from(self, seen: Seen, used: Int) -> Outcome {
  var ends = List<Text>(), hiding = List<Text>(), by_subspecies = false, by_range = false
  for recorded in seen.species {
    // Every species here is one word.
    for word in recorded.split_in(non_letters) { hiding.push(word) }

    var trails: List<Trail> = [Trail { names: [], known: [] }.then(recorded, seen.subspecies)]
    for at, year in @years {
      if at < @start(recorded, seen, used) { continue }
      now = trails.map(trail => trail.name())

      // A name that's taken from it here hides it, even if that way is ruled out later.
      hiding.append(now.filter(name => not now.any(from => leads_to(year.moves, from, name))))
      trails = trails.flat_map(trail => {
        ways_on(@years[at..], trail.name(), trail.known)
          .map(way => trail.then(way.to, way.new_subspecies))
      })

      by_subspecies = by_subspecies or now.any(from => {
        moves_of(year.moves, from).any(move => trails.all(trail => trail.name() != move.to))
      })

      if trails.any(trail => @is_in_range(at, trail.name(), seen)) {
        fitting = trails.filter(trail => {
          @is_in_range(at, trail.name(), seen) or not @has_range(at, trail.name())
        })

        by_range = by_range or fitting != trails
        trails = fitting
      }
    }

    for trail in trails {
      ends.push(trail.name())
      hiding.extend(trail.names)
    }
  }

  final = recordable.filter(name => ends.has(name))
  last = @years.size - 1
  conversion = if final.size == 1 {
    why_certain(by_range, by_subspecies, final == seen.species)
  } else {
    why_either_or(
      seen.species.size > 1,
      seen.region != "",
      final.all(name => @has_range(last, name)),
      final.any(name => @is_in_range(last, name, seen)),
    )
  }

  Outcome { species: final, conversion, hiding }
}

table why_certain(by_range: Bool, by_subspecies: Bool, is_same: Bool) -> Str {
  true | _    | _    => "by range"
  _    | true | _    => "by subspecies"
  _    | _    | true => "unchanged"
  _    | _    | _    => "renamed or lumped"
}

table why_either_or(was_one: Bool, has_region: Bool, has_ranges: Bool, is_in_one: Bool) -> Str {
  true | _     | _     | _     => "recorded as either-or"
  _    | false | _     | _     => "no region recorded"
  _    | _     | false | _     => "range not supplied"
  _    | _     | _     | false => "outside every range"
  _    | _     | _     | _     => "ranges overlap"
}

fn Forum.has_sensitive_name(self, seen: Seen) -> Bool { @outcome(seen).hiding.has(@sensitive) }

fn Forum.hides(self, seen: Seen) -> Bool { seen.is_hidden or @has_sensitive_name(seen) }

pub fn Forum.arguments(self, out: Str = "out") -> Text {
  "--sightings s --ranges r --sensitive h --out {out} "
    + (if @adopted is none { "" } else { "--adopted a " })
    + List.filled_by(@years.size, at => "{at}.csv").join(" ")
}

fn Seen.date(self) -> Text {
  if @drawn_date is some(date) { return date }
  if @month == 0 { "2020" } else { "2020-{@month.zero_pad(2)}-15" }
}

// Returns the text that a column for `recorded_under` adds to a row, if the forum has one.
fn Forum.last_cell(self, cell: Str) -> Text {
  if @adopted is none { "" } else { ",{cell}" }
}

fn Seen.count_cell(self) -> Text { @count.map(count => "{count}") else "X" }

fn Forum.location(self, id: Int) -> Text {
  "{@seen[id].region},site {id}{@last_cell(@seen[id].recorded_under)}"
}

pub fn Forum.files(self) -> List<(Text, Text)> {
  var files: List<(Text, Text)> = [("h", "species\n{@sensitive}")]
  var ranges = "revision,species,region,months\n"
  for at, year in @years {
    lines = year.moves.map(move => "{move.from},{move.subspecies},{move.to},{move.new_subspecies}")
    files.push(("{at}.csv", "from,subspecies,to,new_subspecies\n{lines.join("\n")}"))
    for area in year.areas {
      ranges.add("{at},{area.species},{area.region},{area.first}-{area.last}\n")
    }
  }

  if @adopted is some(days) {
    rows = List.filled_by(days.size, at => "{at},{days[at]}")
    files.push(("a", "revision,date\n{rows.reversed().join("\n")}"))
  }

  var records = "id,member,species,subspecies,date,count,hidden,region,site"
  records.add("{@last_cell("recorded_under")}\n")
  for id, seen in @seen {
    records.add("{id},{seen.member},{seen.species.join("|")},{seen.subspecies},{seen.date()},")
    records.add("{seen.count_cell()},{seen.is_hidden},{@location(id)}\n")
  }

  files + [(Text("r"), ranges), (Text("s"), records)]
}

// Returns the rows of sightings.csv.
pub fn Forum.converted(self) -> List<Text> {
  List.filled_by(@seen.size, id => {
    seen = @seen[id]
    outcome = @outcome(seen)
    either_or = if outcome.species.size > 1 { "yes" } else { "no" }
    place = if @hides(seen) { "yes,,{@last_cell("")}" } else { "no,{@location(id)}" }
    "{id},{seen.member},{outcome.species.join(" | ")},{either_or},{seen.species.join("|")},"
      + "{seen.subspecies},{seen.date()},{seen.count_cell()},{outcome.conversion},{place}"
  })
}

pub fn Forum.hidden_locations(self) -> Text {
  var text = "id,region,site{@last_cell("recorded_under")}\n"
  for id, seen in @seen {
    if @hides(seen) { text.add("{id},{@location(id)}\n") }
  }

  text
}

// Returns the printed lines, with one space between words.
pub fn Forum.totals(self) -> List<Text> {
  outcomes = @seen.map(seen => @outcome(seen))
  overall: List<Text> = [
    "Members {@members().size}",
    "Sightings {@seen.size}",
    "Birds counted {@seen.sum(seen => seen.count else 0)}",
    "Hidden locations {@seen.count(seen => @hides(seen))}",
  ]

  overall
    + tally("Certain", outcomes.filter(outcome => outcome.species.size == 1))
    + tally("Either-or", outcomes.filter(outcome => outcome.species.size > 1))
}

const conversions: List<Text> = [
  "unchanged",
  "renamed or lumped",
  "by subspecies",
  "by range",
  "ranges overlap",
  "outside every range",
  "range not supplied",
  "no region recorded",
  "recorded as either-or",
  "list unknown",
]

fn tally(title: Str, outcomes: [Outcome]) -> List<Text> {
  lines = conversions.map(why => "{why} {outcomes.count(outcome => outcome.conversion == why)}")
  ["{title} {outcomes.size}"] + lines.filter(line => not line.ends_with(" 0"))
}

// Returns what --gaps prints after the totals.
pub fn Forum.gaps(self) -> Text {
  outside = @seen.filter(seen => @outcome(seen).conversion == "outside every range").map(seen => {
    region = if @hides(seen) { "a hidden location" } else { seen.region }
    (@outcome(seen).species.join(" or "), Text(region))
  })

  var lines = List<Text>()
  for count in reverse 1..=outside.size {
    for (names, region) in Set.of(outside).keys().sorted() {
      if outside.count(other => other == (names, region)) != count { continue }
      lines.push("{names} in {region}: {count} sighting{if count == 1 { "" } else { "s" }}")
    }
  }

  section("Outside every range", lines)
}

// A line of each of these revisions, one after another, goes from the one name to the other.
fn is_way(years: [Year], from: Text, to: Text) -> Bool {
  year = years.first() else return from == to
  moves_of(year.moves, from).any(move => is_way(years[1..], move.to, to))
}

fn Forum.follows_from_sensitive(self, name: Text) -> Bool {
  for end in 0..=@years.size {
    for start in 0..end {
      if is_way(@years[start..end], @sensitive, name) { return true }
    }
  }

  false
}

fn Forum.only_in_ranges(self) -> List<Text> {
  var found = List<Text>()
  for area in @years.flat_map(year => year.areas) {
    name = area.species
    if @years.any(year => year.moves.any(move => move.from == name or move.to == name)) { continue }
    if @seen.any(seen => seen.species.has(name)) { continue }
    if not found.any(earlier => earlier.equals_no_case_ascii(name)) { found.push(name) }
  }

  found
}

pub fn Forum.warnings(self) -> Text {
  var unused: List<Text> = [@sensitive], unranged = List<Text>(), unnamed = List<Text>()
  for seen in @seen {
    whole = @outcome(seen)
    if whole.hiding.has(@sensitive) { unused.clear() }
    for outcome in if whole.conversion == "list unknown" { @outcomes(seen) } else { [whole] } {
      if outcome.conversion == "range not supplied" {
        unranged.append(outcome.species.filter(name => not @has_range(@years.size - 1, name)))
      }

      was_split =
        outcome.conversion is not "unchanged" | "renamed or lumped" | "recorded as either-or"
      is_named = @years.any(year => year.moves.any(move => move.subspecies == seen.subspecies))
      if was_split and seen.subspecies != "" and not is_named { unnamed.push(seen.subspecies) }
    }
  }

  exposed = @seen
    .filter(seen => not @hides(seen))
    .flat_map(seen => seen.species.filter(name => @follows_from_sensitive(name)))

  warning("no sighting has these sensitive names, so they hide nothing", unused)
    + warning("no range was supplied for these successors", unranged)
    + warning("no revision names these subspecies, so they decided no split", unnamed)
    + warning(
      "these names follow from a sensitive one, but sightings recorded under them are public",
      exposed,
    )
    + warning(
      "no revision or sighting has these names, so their ranges decide nothing",
      @only_in_ranges(),
    )
}

fn warning(message: Str, names: [Text]) -> Text {
  if names.is_empty() { return "" }
  "resight: warning: {message}: {Set.of(names).keys().sorted().join(", ")}\n"
}

pub fn Forum.members(self) -> List<Text> { Set.of(@seen.map(seen => seen.member)).keys() }

// These revisions, or the first few of them, turn the one name into the other with no split.
fn turns_into(years: [Year], from: Text, to: Text) -> Bool {
  year = years.first() else return false
  [next] = species.filter(name => leads_to(year.moves, from, name)) else return false
  next == to or turns_into(years[1..], next, to)
}

// Whichever lists they're on, `later` skips revisions that turned `earlier` into its name.
fn Forum.repeats(self, later: Seen, earlier: Seen) -> Bool {
  [to] = later.species else return false
  [from] = earlier.species else return false
  from != to and later.lists.all(later_list => earlier.lists.all(earlier_list => {
    (first, end) = (@start(from, earlier, earlier_list), @start(to, later, later_list))
    first < end and turns_into(@years[first..end], from, to)
  }))
}

// One sighting, as its member's report sees it. `repeats` has the names of the records it repeats.
data Tick { id: Int, was: List<Text>, now: List<Text>, conversion: Text, repeats: List<Text> }

pub type LifeList { member: Text, ticks: List<Tick> }

pub fn Forum.life_list(self, member: Str) -> LifeList {
  var ticks = List<Tick>()
  counted = @seen.filter(seen => seen.member == member and seen.count != 0)
  for id, seen in @seen {
    if not counted.has(seen) { continue }
    outcome = @outcome(seen)
    ticks.push(Tick {
      id,
      was: seen.species,
      now: outcome.species,
      conversion: outcome.conversion,
      repeats: counted.filter(other => @repeats(seen, other)).flat_map(other => other.species),
    })
  }

  LifeList { member, ticks }
}

pub fn LifeList.before(self) -> List<Text> {
  recordable.filter(name => @ticks.any(tick => tick.was == [name] and tick.repeats.is_empty()))
}

pub fn LifeList.after(self) -> List<Text> {
  recordable.filter(name => @ticks.any(tick => tick.now == [name]))
}

// The records that were the one are just those that are now the other, apart from those that are
// left off because of them, and none was split.
fn LifeList.is_renamed(self, from: Text, to: Text) -> Bool {
  @before().has(from) and not @before().has(to) and @ticks.all(tick => {
    if tick.was == [from] {
      tick.now == [to] and tick.conversion == "renamed or lumped"
    } else {
      is_left_off = @ticks.all(other => other.was != tick.was or other.repeats.has(from))
      (tick.now != [to] or is_left_off) and not tick.now.has(from)
    }
  })
}

type Fate = same | gained | lost | uncertain | old_name | new_name

fn LifeList.fate(self, name: Text) -> Fate {
  if @before().has(name) == @after().has(name) { return :same }
  if recordable.any(other => @is_renamed(name, other)) { return :old_name }
  if recordable.any(other => @is_renamed(other, name)) { return :new_name }
  if @after().has(name) { return :gained }
  may_be_it = @ticks.any(tick => tick.now.has(name))
  all_are_either_or = @ticks.all(tick => tick.was != [name] or tick.now.size > 1)
  if may_be_it or all_are_either_or { :uncertain } else { :lost }
}

fn LifeList.those(self, fate: Fate) -> List<Text> { recordable.filter(name => @fate(name) == fate) }

// Returns the member's row of members.csv.
pub fn LifeList.row(self) -> Text {
  counts = [Fate.gained, :lost, :uncertain, :old_name].map(fate => "{@those(fate).size}")
  "{@member},{@before().size},{@after().size},{counts.join(",")},members/{@member}.txt"
}

fn alternatives(groups: [List<Text>]) -> Text {
  Set.of(groups).keys().sorted().map(group => group.join(" or ")).join("; ")
}

fn LifeList.where_from(self, name: Text) -> Text {
  "{name}, from {alternatives(@ticks.filter(tick => tick.now == [name]).map(tick => tick.was))}"
}

fn LifeList.where_to(self, name: Text) -> Text {
  "{name}, now {alternatives(@ticks.filter(tick => tick.was == [name]).map(tick => tick.now))}"
}

fn LifeList.either_or_lines(self) -> List<Text> {
  @ticks
    .filter(tick => tick.now.size > 1)
    .group_by(tick => "{tick.now.join(" or ")} ({tick.conversion})")
    .map((what, group) => {
      ids = group.map(tick => "{tick.id}").join(", ")
      if group.size == 1 { "{what}: sighting {ids}" } else { "{what}: sightings {ids}" }
    })
    .sorted()
}

fn section(title: Str, lines: [Text]) -> Text {
  if lines.is_empty() { "" } else { "\n{title}\n  {lines.join("\n  ")}\n" }
}

pub fn LifeList.report(self) -> Text {
  "Life list of {@member}\n{@before().size} species before the revisions, {@after().size} after.\n"
    + (if @before() == @after() { "\nYour list is the same.\n" } else { "" })
    + section("Gained", @those(:gained).map(name => @where_from(name)))
    + section("Lost", @those(:lost).map(name => @where_to(name)))
    + section("No longer certain", @those(:uncertain).map(name => @where_to(name)))
    + section("Under a new name", @those(:old_name).map(name => @where_to(name)))
    + section("Either-or records, which don't count", @either_or_lines())
}

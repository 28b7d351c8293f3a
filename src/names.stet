// Names of species and subspecies, which people spell in more than one way.
import unicode
import ./sheet { BadRow, Row }

// A name in the form that's compared. Make one with `key`.
pub type Name = Text

// The species that a bird may be. If there are several, it's an either-or record.
pub type Candidates = List<Name> where it.size > 0

// Checklists disagree on the hyphens in birds' names, so there a hyphen counts as a space.
pub fn key(written: Str) -> Name { simplify(written, hyphen: ' ') }

// This is for text whose hyphens mean something, such as a region or a span of months.
pub fn key_with_hyphens(written: Str) -> Text { simplify(written, hyphen: '-') }

// Evens out case, spacing and apostrophes, drops invisible characters, and writes `hyphen` for a
// hyphen of any kind.
fn simplify(written: Str, hyphen: Char) -> Text {
  var plain = ""
  for char in written.chars {
    if not unicode.is_default_ignorable(char) { plain.push_char(plain_form(char, hyphen)) }
  }

  unicode.words(unicode.name_key(plain)).join(" ")
}

fn plain_form(char: Char, hyphen: Char) -> Char {
  if char is '’' | '‘' | '‛' | 'ʼ' | 'ʻ' | '`' | '´' | '′' | '＇' { return '\'' }
  if unicode.category(char) is :dash_punctuation { hyphen } else { char }
}

pub fn optional_key(written: Str) -> Name? {
  name = key(written)
  if name.is_empty() { none } else { name }
}

// Reads a cell that names a single species.
pub fn one_species(row: Row, column: Str) -> Text {
  written = row.filled(column)
  if key(written).is_empty() { fail BadRow { message: "{column} is empty" } }
  if written.has('|') {
    fail BadRow { message: "{column} has a |. Give each species its own line" }
  }

  written
}

fn can_start_at(name: Str, at: Int) -> Bool {
  var before = name.slice(0, at) else return false
  not (before.next_back() is some(char) and unicode.is_letter(char))
}

fn can_end_at(name: Str, at: Int) -> Bool {
  var after = name.slice(at, name.size) else return false
  not (after.next_char() is some(char) and unicode.is_letter(char))
}

spec fn has_words_at(name: Str, start: Int, end: Int, part: Str) -> Bool {
  0 <= start < end <= name.size
    and can_start_at(name, start)
    and can_end_at(name, end)
    and name.slice(start, end) == part
}

// `part` is somewhere in the name, with no letter directly before or after it.
pub spec fn has_words(name: Str, part: Str) -> Bool {
  any start: Int, end: Int { has_words_at(name, start, end, part) }
}

// Returns each run of whole words in the name that has at most `max_size` bytes.
pub fn phrases(name: Str, max_size: Size) -> List<Name> {
  claim every part: Name {
    result.has(part) == (part.size <= max_size and has_words(name, part))
  }

  var found = List<Name>()
  for start in 0..name.size {
    invariant every part in found { part.size <= max_size and has_words(name, part) }

    if not can_start_at(name, start) { continue }
    for end in start + 1..min(start + max_size, name.size) + 1 {
      invariant every from: Int, to: Int, part: Name {
        if has_words_at(name, from, to, part)
            and to - from <= max_size
            and (from < start or (from == start and to < end)) {
          found.has(part)
        }
      }

      if can_end_at(name, end) { found.push(name[start..end]) }
    }
  }

  found
}

// How each name is spelled when it's shown.
pub type Spellings { by_name: Map<Name, Text> = Map() }

pub fn Spellings.new() -> Spellings { Spellings {} }

// Returns the name, and keeps this spelling unless it already has one.
pub fn Spellings.learn(edit self, written: Str) -> Name {
  name = key(written)
  if not @by_name.has(name) { @by_name[name] = unicode.trim(written) }
  name
}

// Returns the name, and spells it this way from now on.
pub fn Spellings.prefer(edit self, written: Str) -> Name {
  name = key(written)
  @by_name[name] = unicode.trim(written)
  name
}

pub fn Spellings.names(self) -> List<Name> { @by_name.keys() }

pub fn Spellings.of(self, name: Str) -> Str {
  @by_name.get(name) else panic("every species was read through `learn` or `prefer`")
}

pub fn Spellings.join(self, species: [Name], separator: Str) -> Text {
  species.map(name => Text(@of(name))).join(separator)
}

expect key("  Woodhouse’s \u{a0}SCRUB-jay ") == "woodhouse's scrub jay"
expect key("Scrubjay") != key("Scrub-Jay")
expect key("Ru\u{308}ppell's Warbler") == key("RÜPPELL'S WARBLER")

test "a preferred spelling replaces a learned one, and not the other way round" {
  var spellings = Spellings.new()
  name = spellings.learn(" canada jay")
  expect spellings.of(name) == "canada jay"
  _ = spellings.prefer("Canada Jay")
  _ = spellings.learn("CANADA JAY")
  expect spellings.of(name) == "Canada Jay"
}

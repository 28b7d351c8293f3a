// The species whose locations the forum always hides.
import ./names { Name }
import ./sheet

// `spellings` has each name, with the way that the file spells it. `longest` bounds the search of a
// recorded name, which may be any length.
pub type Sensitive { pub readonly spellings: Map<Name, Text> = Map(), longest: Size = 0 }
  claim every name, _ in @spellings { name.size <= @longest }

pub fn Sensitive.new() -> Sensitive { Sensitive {} }

fn Sensitive.add(edit self, written: Str) {
  name = names.key(written)
  @longest = max(@longest, name.size)
  @spellings[name] = written
}

pub fn Sensitive.has(self, name: Str) -> Bool { @spellings.has(name) }

pub fn Sensitive.keys(self) -> List<Name> { @spellings.keys() }

// Returns the sensitive names that a recorded one contains. It takes no longer for a long list.
pub fn Sensitive.found_in(self, recorded: Name) -> List<Name> {
  claim every name: Name {
    result.has(name) == (@has(name) and names.has_words(recorded, name))
  }

  names.phrases(recorded, @longest).filter(part => @has(part))
}

pub fn parse(text: Str) -> Sensitive {
  sheet.refuse_other_columns(text, ["species"])
  var found = Sensitive()
  sheet.each_row(text, ["species"], row => found.add(names.one_species(row, "species")))
  found
}

expect parse("species,note\nBell’s VIREO,nests").keys() == ["bell's vireo"]

// If it were ignored, a column such as this would seem to mean something.
expect parse("species,subspecies\nSpotted Owl,lucida") fails sheet.BadSheet { .. }

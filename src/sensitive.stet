// The species whose locations the forum always hides.
import ./names { Name }
import ./revisions
import ./sheet

// Each name, with the way that the file spells it.
pub type Sensitive = Map<Name, Text>

pub fn parse(text: Str) -> Sensitive {
  sheet.refuse_other_columns(text, ["species"])
  var listed = Sensitive()
  sheet.each_row(text, ["species"], row => {
    written = revisions.one_species(row, "species")
    listed[names.key(written)] = written
  })

  listed
}

expect parse("species,note\nBell’s VIREO,nests").keys() == ["bell's vireo"]

// If it were ignored, a column such as this would seem to mean something.
expect parse("species,subspecies\nSpotted Owl,lucida") fails sheet.BadSheet { .. }

import random { Rng }

fn chars_with(property: Str) -> List<Char> {
  bounds = unicode.property_ranges(property) else panic("Unicode has this property")
  var chars = List<Char>()
  for range in bounds.chunks(2) {
    for code in range[0]..=range[1] {
      chars.push(Char.of(u32(code)) else panic("no surrogate has this property"))
    }
  }

  chars
}

const spaces = chars_with("White_Space")
const invisible = chars_with("Default_Ignorable_Code_Point")
const hyphens = chars_with("Pd")
const apostrophes = "'’‘‛ʼʻ`´′＇".char_list()

fn pick(edit rng: Rng, choices: [Char]) -> Char { choices[rng.below(choices.size)] }

// Returns the name as another checklist or keyboard, or a paste from a web page, might have left
// it.
fn retyped(name: Str, edit rng: Rng) -> Text {
  var typed = ""
  for char in " {name} ".chars {
    if rng.below(9) == 0 { typed.push_char(pick(edit rng, invisible)) }
    match char {
      ' ' => for _ in 0..=rng.below(3) { typed.push_char(pick(edit rng, spaces + hyphens)) }
      '\'' => typed.push_char(pick(edit rng, apostrophes))
      else => typed.push_char(pick(edit rng, [char, unicode.upper_char(char)]))
    }
  }

  typed
}

test "a name has one key, which keeps its letters and words, however it's typed" (seed: u64) {
  var rng = random.new(seed)
  name = each("woodhouse's scrub jay", "rüppell's warbler", "'akiapōlā'au", "wren")
  expect key(retyped(each(unicode.nfc(name), unicode.nfd(name)), edit rng)) == name
}

// Reads records such as "a>b|c", and returns what's gained, lost and uncertain.
fn changes(written: Str) -> Text {
  records = written.words().map(word => {
    (before, some(after)) = word.cut('>') else panic("a record has a >")
    Record { before: candidates(before), after: candidates(after) }
  })

  found = compare(records)
  "+{found.gained.join("")} -{found.lost.join("")} ?{found.uncertain.join("")}"
}

fn candidates(written: Str) -> Candidates { written.split('|').map(name => Text(name)) }

expect changes("") == "+ - ?"

test "a split" {
  expect changes("a>a a>c a>b") == "+bc - ?"
  expect changes("a>b") == "+b -a ?"
  expect changes("a>a|b") == "+ - ?a"
  expect changes("a>b|c") == "+ - ?a"
  expect changes("a>a|b a>a") == "+ - ?"
  expect changes("a>a|b a>b") == "+b - ?a"
  expect changes("a>b|c a>b") == "+b -a ?"
}

test "a lump" {
  expect changes("a>a b>a") == "+ -b ?"
  expect changes("a>c b>c") == "+c -ab ?"
  expect changes("a|b>a") == "+a - ?"
}

test "the lists' sizes differ by just what's reported" (pairs: List<(u8, u8, u8?)>) {
  records = pairs.map(((before, after, other)) => Record {
    before: ["{before % 4}"],
    after: if other is some(second) {
      ["{after % 4}", "{second % 4 + 1}"]
    } else {
      ["{after % 4}"]
    },
  })

  found = compare(records)
  expect found.after.size
    == found.before.size + found.gained.size - found.lost.size - found.uncertain.size
}

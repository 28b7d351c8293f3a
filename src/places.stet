// Where and when a bird was seen, as closely as a range can say.
import time
import ./names
import ./sheet { BadRow }

// A code whose parts go from the widest to the narrowest, such as us-ca-085.
pub type Region = Text

// A set of months. January is the lowest bit.
pub type Months = u16

pub const all_year: Months = 0xfff

// `months` are those that the sighting may have been in.
pub data Place { region: Region?, months: Months }

// No range says anything about this place.
pub const unknown = Place { region: none, months: all_year }

// The message leaves out the cell, since it may be a hidden location.
pub fn parse_region(written: Str) -> Region {
  code = names.key_with_hyphens(written)
  parts = code.split('-').map(part => Text(part.trim()))
  if parts.any(part => part.is_empty() or part.has(',') or part.has(';') or part.has('|')) {
    fail BadRow { message: "region must be one code or name, such as US or US-CA-085" }
  }

  parts.join("-")
}

// Returns the region and each one that it's in.
pub fn with_parents(region: Str) -> List<Str> {
  var found: List<Str> = [region], rest = region
  while rest.cut_last('-') is (parent, some(_)) {
    found.push(parent)
    rest = parent
  }

  found
}

const month_names: [Str] = [
  "january", "february", "march", "april", "may", "june",
  "july", "august", "september", "october", "november", "december",
]

fn only(month: time.Month) -> Months { Months(1) << (month - 1) }

fn month_called(word: Str) -> time.Month? {
  if word.size < 3 { return none }
  time.Month.of((try month_names.find_where(name => name.starts_with(word))) + 1)
}

const bad_months = BadRow {
  message: "months must be all, or a list such as Nov-Mar, May or 11-3, 5",
}

// A spreadsheet saves 11-3, which is November to March, as 3-Nov.
const mixed_span = BadRow {
  message: "months has a span with a number and a name. A spreadsheet may have made it a date. "
    + "Use two names, such as Nov-Mar",
}

// One end of a span of months. A number may not be a month's, as in a spreadsheet's Nov-25.
type SpanEnd = number(Int) | name(time.Month)

fn parse_end(word: Str) -> SpanEnd {
  if word.parse_digits(10) is some(number) { return :number(number) }
  :name(month_called(word) else fail bad_months)
}

fn SpanEnd.month(self) -> time.Month {
  match self {
    :number(number) => time.Month.of(number) else fail bad_months
    :name(month) => month
  }
}

// Reads a month, or a span of them, which may run over the new year.
fn parse_span(span: Str) -> Months {
  (from, to) = span.cut('-')
  (start, end) = (parse_end(from), parse_end(to else from))
  if (start is :number(_)) != (end is :number(_)) { fail mixed_span }

  var month = start.month(), months = only(month)
  last = end.month()
  while month != last {
    month = month % 12 + 1
    months |= only(month)
  }

  months
}

const separators = ascii_set(" ,;")

// Reads "all", or a list such as "Nov-Mar, 5".
pub fn parse_season(written: Str) -> Months {
  text = names.key_with_hyphens(written)
  if text == "all" { return all_year }

  var months: Months = 0
  for span in text.split_in(separators) {
    if not span.is_empty() { months |= parse_span(span) }
  }

  if months == 0 { fail bad_months }
  months
}

const bad_date = BadRow {
  message: "date must be a real date such as 2019-05-31, 2019-05 or 2019, or empty",
}

// Every day from `first` to `last`, by their numbers.
pub data Days { first: Int, last: Int } where first <= last

// The months and the days that a date may mean.
pub data When { months: Months, days: Days }

const any_time = When {
  months: all_year,
  days: Days { first: Int.min_value(), last: Int.max_value() },
}

// An old record may give just a month, just a year or no date at all.
pub fn parse_date(written: Str) -> When {
  if written.is_empty() { return any_time }
  if time.Date.parse(written) is some(day) { return during(only(day.month), day, day) }
  if time.YearMonth.parse(written) is some(whole) {
    return during(only(whole.month), whole.first_day(), whole.last_day())
  }

  if written.size != 4 { fail bad_date }
  year = written.parse_digits(10) else fail bad_date
  during(all_year, time.Date { year, month: 1, day: 1 }, time.Date { year, month: 12, day: 31 })
}

fn during(months: Months, first: time.Date, last: time.Date) -> When {
  When { months, days: Days { first: first.day_number(), last: last.day_number() } }
}

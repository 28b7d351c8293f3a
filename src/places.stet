// Where and when a bird was seen, as closely as a range can say.
import time
import ./names
import ./sheet { BadRow }

// A code whose parts go from the widest to the narrowest, such as us-ca-085.
pub type Region = Text

// A set of months. January is the lowest bit.
pub type Months = u16

pub const all_year: Months = 0xfff

// `months` are those that the sighting may have been in.
pub data Place { region: Region?, months: Months }

// No range says anything about this place.
pub const unknown = Place { region: none, months: all_year }

// The message leaves out the cell, since it may be a hidden location.
pub fn parse_region(written: Str) -> Region {
  code = names.key_with_hyphens(written)
  parts = code.split('-').map(part => Text(part.trim()))
  if parts.any(part => part.is_empty() or part.has(',') or part.has(';') or part.has('|')) {
    fail BadRow { message: "region must be one code or name, such as US or US-CA-085" }
  }

  parts.join("-")
}

// Returns the region and each one that it's in.
pub fn with_parents(region: Str) -> List<Str> {
  var found: List<Str> = [region], rest = region
  while rest.cut_last('-') is (parent, some(_)) {
    found.push(parent)
    rest = parent
  }

  found
}

const month_names: [Str] = [
  "january", "february", "march", "april", "may", "june",
  "july", "august", "september", "october", "november", "december",
]

fn only(month: time.Month) -> Months { Months(1) << (month - 1) }

fn parse_month(word: Str) -> time.Month? {
  if word.parse_digits(10) is some(number) { time.Month.of(number) } else { month_called(word) }
}

fn month_called(word: Str) -> time.Month? {
  if word.size < 3 { return none }
  time.Month.of((try month_names.find_where(name => name.starts_with(word))) + 1)
}

// A spreadsheet saves 11-3, which is November to March, as 3-Nov.
const mixed_span = BadRow {
  message: "months has a span with a number and a name. A spreadsheet may have made it a date. "
    + "Use two names, such as Nov-Mar",
}

fn is_mixed(span: Str) -> Bool {
  (from, some(to)) = span.cut('-') else return false
  ends = [from, to]
  ends.any(end => end.parse_digits(10) is not none)
    and ends.any(end => month_called(end) is not none)
}

// Reads a month, or a span of them, which may run over the new year.
fn parse_span(span: Str) -> Months? {
  (from, to) = span.cut('-')
  var month = try parse_month(from), months = only(month)
  last = try parse_month(to else from)
  while month != last {
    month = month % 12 + 1
    months |= only(month)
  }

  months
}

const separators = ascii_set(" ,;")

// Reads "all", or a list such as "Nov-Mar, 5".
pub fn parse_season(written: Str) -> Months {
  text = names.key_with_hyphens(written)
  if text == "all" { return all_year }

  mistake = BadRow { message: "months must be all, or a list such as Nov-Mar, May or 11-3, 5" }
  var months: Months = 0
  for span in text.split_in(separators) {
    if is_mixed(span) { fail mixed_span }
    if not span.is_empty() { months |= parse_span(span) else fail mistake }
  }

  if months == 0 { fail mistake }
  months
}

const bad_date = BadRow {
  message: "date must be a real date such as 2019-05-31, 2019-05 or 2019, or empty",
}

// An old record may give just a month, just a year or no date at all.
pub fn months_of_date(date: Str) -> Months {
  if time.Date.parse(date) is some(day) { return only(day.month) }
  if time.YearMonth.parse(date) is some(whole) { return only(whole.month) }
  if date.is_empty() or (date.size == 4 and date.parse_digits(10) is not none) { return all_year }
  fail bad_date
}

// Every day from `first` to `last`, by their numbers.
pub data Days { first: Int, last: Int } where first <= last

// Returns the days that a date may mean, which are all of them if it's empty.
pub fn days_of_date(date: Str) -> Days {
  if date.is_empty() {
    return Days { first: Int.min_value(), last: Int.max_value() }
  }

  if time.Date.parse(date) is some(day) { return days_between(day, day) }
  if time.YearMonth.parse(date) is some(whole) {
    return days_between(whole.first_day(), whole.last_day())
  }

  january = time.YearMonth.parse("{date}-01") else fail bad_date
  days_between(january.first_day(), time.Date { year: january.year, month: 12, day: 31 })
}

fn days_between(first: time.Date, last: time.Date) -> Days {
  Days { first: first.day_number(), last: last.day_number() }
}

expect parse_region(each("US - ca-085", "US – CA\u{2011}085")) == "us-ca-085"
expect parse_region(each("", "US-", "US–", "US--CA", "US-CA, US-OR")) fails BadRow { .. }
expect with_parents("us-ca-085") == ["us-ca-085", "us-ca", "us"]

expect parse_season("All") == 0b1111_1111_1111
expect parse_season(each("Apr-Jun", "4-6", "april;5 06")) == 0b0000_0011_1000
expect parse_season("Nov-Feb, Sept") == 0b1101_0000_0011
expect parse_season("5-5") == 0b0000_0001_0000
expect parse_season("2-1") == all_year
expect parse_season(each("", ",", "0", "13", "ma", "4-", "4 - 6", "1-2-3")) fails BadRow { .. }

fn any_spelling(month: Int, is_number: Bool) -> Text {
  name = month_names[month - 1]
  if is_number {
    each("{month}", month.zero_pad(2))
  } else {
    each(Text(name), name[..3].upper_ascii())
  }
}

test "a span runs from its first month to its last, unless just one of them is a number" {
  (first, length) = (each(1..=12), each(1..=12))
  months = List.filled_by(length, at => (first - 1 + at) % 12 + 1)
  (starts_with_number, ends_with_number) = (each(false, true), each(false, true))
  span =
    "{any_spelling(first, starts_with_number)}-{any_spelling(months[length - 1], ends_with_number)}"
  if starts_with_number == ends_with_number {
    expect parse_season(span) == months.sum(month => 1 << (month - 1))
  } else {
    expect parse_season(each(span, "May, {span} 6")) fails mixed_span
  }
}

// A spreadsheet may also take the number for a year.
expect parse_season(each("Nov-25", "Nov–2003")) fails mixed_span
expect parse_season("11-3 May") == 0b1100_0001_0111

expect parse_date(each("2020-02-29", "1987-02", "9999-02-01")).months == 0b10
expect parse_date(each("", "1987")).months == all_year
expect parse_date("1970-01-02").days == Days { first: 1, last: 1 }
expect parse_date("1972-02").days == Days { first: 761, last: 789 }
expect parse_date("1970").days == Days { first: 0, last: 364 }

expect parse_date(each("2019-02-29", "2019-13", "03/04/2019", "87", "+987", "19870")) fails BadRow {
  ..,
}

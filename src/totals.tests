import ./chain { chain_of, split }
import ./sensitive { Sensitive }
import ./sightings { read_rows }

test "the largest counts add up" {
  rows = "1,Ann,z,,,,{Int.max_value()},,\n2,Ann,z,,,,{Int.max_value()},,\n3,Ann,z,,,,X,,"
  all = conversion.convert_all(read_rows(rows).sightings, chain_of([split]), Sensitive())
  expect text(all, 1).contains(" 18446744073709551614\n")
}

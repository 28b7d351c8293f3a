import ./chain { chain_of, split, west_and_east }
import ./verdicts { seen }

test "an either-or record says why it's one" {
  chain = chain_of([split], west_and_east)
  expect seen(chain, ["a"], "middle") == "b|c overlap"
  expect seen(chain, ["a"], "north") == "b|c out_of_range"
  expect seen(chain, ["a"], none) == "b|c no_region"
  expect seen(chain_of([split], "b,west,all,"), ["a"], "west") == "b|c no_range"
}

import ./chain { chain_of }
import ./sightings { read_rows }

test "each sighting is resolved by its own subspecies and place" {
  steps = chain_of(["a,x,b,\na,,c,"], "b,west,all,\nc,east,all,")
  all = read_rows("1,Ann,a,x,,east,,,\n2,Ann,a,,,east,,yes,\n3,Bo,a,,,,,,").sightings
  converted = convert_all(all, steps)
  expect converted.map(each => each.verdict.species.join("|")) == ["b", "c", "b|c"]
  expect converted.map(each => each.is_hidden) == [false, true, false]
}

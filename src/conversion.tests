import ./chain { chain_of }
import ./sightings { read_rows }

test "each sighting is resolved by its own subspecies and place" {
  steps = chain_of(["a,x,b,\na,,c,"], "b,west,all,\nc,east,all,")
  all = read_rows("1,Ann,a,x,,east,,,\n2,Ann,a,,,east,,yes,\n3,Bo,a,,,,,,").sightings
  converted = convert_all(all, steps, Map())
  expect converted.map(each => each.verdict.species.join("|")) == ["b", "c", "b|c"]
  expect converted.map(each => each.is_hidden) == [false, true, false]
}

// a is split into b and c, and then c is lumped into d.
fn hidden_ids(sensitive_species: Str) -> Text {
  steps = chain_of(["a,x,b,\na,y,c,", "c,,d,"])
  all = read_rows("1,Ann,a,x,,,,,\n2,Ann,a,y,,,,,\n3,Ann,a,,,,,,\n4,Ann,d,,,,,,\n5,Ann,z|a,x,,,,,")
  convert_all(all.sightings, steps, sensitive.parse("species\n{sensitive_species}"))
    .filter(each => each.is_hidden)
    .map(each => each.sighting.written.id)
    .join(" ")
}

test "a sensitive name hides every sighting that has or had it, and no other" {
  expect hidden_ids("A") == "1 2 3 5"
  expect hidden_ids("b") == "1 3 5"
  expect hidden_ids("c") == "2 3"
  expect hidden_ids("d") == "2 3 4"
  expect hidden_ids("z") == "5"
}

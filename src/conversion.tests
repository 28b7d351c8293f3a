import ./chain { chain_of }
import ./sightings { read_rows }

test "each sighting is resolved by its own subspecies and place" {
  chain = chain_of(["a,x,b,\na,,c,"], "b,west,all,\nc,east,all,")
  all = read_rows("1,Ann,a,x,,east,,,\n2,Ann,a,,,east,,yes,\n3,Bo,a,,,,,,").sightings
  converted = convert_all(all, chain, Sensitive())
  expect converted.map(each => each.verdict.species.join("|")) == ["b", "c", "b|c"]
  expect converted.map(each => each.is_hidden) == [false, true, false]
}

// a is split into b and c, and then c is lumped into d.
fn hidden_ids(sensitive_species: Str) -> Text {
  chain = chain_of(["a,x,b,\na,y,c,", "c,,d,"])
  all = read_rows("1,Ann,a,x,,,,,\n2,Ann,a,y,,,,,\n3,Ann,a,,,,,,\n4,Ann,d,,,,,,\n5,Ann,z|a,x,,,,,")
  convert_all(all.sightings, chain, sensitive.parse("species\n{sensitive_species}"))
    .filter(each => each.is_hidden)
    .map(each => each.sighting.written.id)
    .join(" ")
}

test "a sensitive name hides every sighting that has or had it, and no other" {
  expect hidden_ids("A") == "1 2 3 5"
  expect hidden_ids("b") == "1 3 5"
  expect hidden_ids("c") == "2 3"
  expect hidden_ids("d") == "2 3 4"
  expect hidden_ids("z") == "5"
}

// Returns the names, from a to f, that would hide a sighting in the west.
fn names_that_hide(chain: Chain, recorded: Str, subspecies: Str = "") -> Text {
  all = read_rows("1,Ann,{recorded},{subspecies},,west,,,").sightings
  every_name: List<Text> = ["a", "b", "c", "d", "e", "f"]
  every_name
    .filter(name => convert_all(all, chain, sensitive.parse("species\n{name}"))[0].is_hidden)
    .join(" ")
}

test "a name hides a sighting only if a way through it reaches the end" {
  // b and c both live on, and the ranges don't choose until two revisions later.
  chain = chain_of(["a,,b,\na,,c,", "b,,b,\nb,,d,", "d,,d,\nd,,e,"], """
    b,east,all,
    c,east,all,
    d,east,all,
    e,west,all,
    """)

  expect names_that_hide(chain, "a") == "a b d e"
}

test "a way that's ruled out doesn't count, though another way reaches the same species" {
  revisions: [Str] = ["a,,b,\na,,c,", "b,x,b,\nb,y,d,\nc,x,d,\nc,y,c,"]
  chain = chain_of(revisions, "b,east,all,\nc,east,all,\nd,west,all,")
  expect names_that_hide(chain, "a") == "a b c d"
  expect names_that_hide(chain, "a", "x") == "a c d"
  expect names_that_hide(chain, "a", "y") == "a b d"
}

test "each side of a recorded either-or has its own ways" {
  chain = chain_of(["a,,b,\na,,c,", "c,,c,\nc,,d,"], "b,west,all,\nc,east,all,\nd,east,all,")
  expect names_that_hide(chain, "a|e") == "a b e"
  expect names_that_hide(chain, "a|d") == "a b c d"  // Both may be d, so no range rules out a way.
}

test "a name that's taken from a sighting hides it, even if that way is then ruled out" {
  chain = chain_of(["a,,b,\na,,c,", "c,,d,"], "b,west,all,\nd,east,all,")
  expect names_that_hide(chain, "a") == "a b c"
}

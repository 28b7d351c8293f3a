import ./chain { chain_of }
import ./sensitive { Sensitive }
import ./sightings { read_rows }

test "cells come out as they went in, and a hidden location only in its own file" {
  input = read_rows("""
    01,Ann,A ,x,2020,East,007,no,"Pond, ""north"" end"
    2,Bo,a,,,West,X,yes,Nest
    """)

  all = conversion.convert_all(input.sightings, chain_of(["a,x,b,\na,,c,"]), Sensitive())
  var spellings = Spellings.new()
  for name in ["B", "C"] { _ = spellings.prefer(name) }
  expect sightings_file(all, input.location_headings, spellings) == """
    id,member,species,either_or,original_species,subspecies,date,count,conversion,hidden,region,site
    01,Ann,B,no,A ,x,2020,007,by subspecies,no,East,"Pond, ""north"" end"
    2,Bo,B | C,yes,a,,,X,range not supplied,yes,,

    """

  expect hidden_locations_file(all, input.location_headings) == "id,region,site\n2,West,Nest\n"
}

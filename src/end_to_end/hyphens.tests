// A hyphen in a bird's name counts as a space.
import csv
import random
import server/scenarios { read_file }
import ../main { with_empty_disk }
import ../model { Forum }
import ./harness { Setup, column_of, convert_generated, failure, rows_of, saved }
import ./samples { scrub_jay_split }

const scrub_jays = Setup {
  revisions: [(2016, scrub_jay_split)],
  ranges: "California Scrub-Jay,US-CA,all\nWoodhouse's Scrub-Jay,US-NV,all",
  sensitive: "Florida Scrub-Jay",
}

test "a record with a space for a hyphen is hidden and split like any other" with scenarios {
  with_empty_disk(() => {
    result = scrub_jays.convert("""
      1,Ann,Florida Scrub-Jay,,2009-04-01,US-FL,1,no,Nest
      2,Ann,Florida Scrub Jay,,2009-04-02,US-FL,2,no,Nest
      3,Ann,Western Scrub Jay,,2009-06-01,US-CA,1,no,Yard
      """)

    expect result.exit_code == 0 and result.stderr == ""
    expect rows_of("sightings.csv") == [
      "1,Ann,Florida Scrub-Jay,no,Florida Scrub-Jay,,2009-04-01,1,unchanged,yes,,",
      "2,Ann,Florida Scrub-Jay,no,Florida Scrub Jay,,2009-04-02,2,unchanged,yes,,",
      "3,Ann,California Scrub-Jay,no,Western Scrub Jay,,2009-06-01,1,by range,no,US-CA,Yard",
    ]
  })
}

test "a hyphen is a space in any file's species, but in no region, id or member" with scenarios {
  setup = Setup {
    ..scrub_jays,
    ranges: "California Scrub Jay,US-CA,all\nWoodhouse's Scrub – Jay,US-NV,Nov-Mar",
    sensitive: "Woodhouse's Scrub Jay",
  }

  with_empty_disk(() => {
    result = setup.convert("""
      1-a,Mary-Ann,Western Scrub-Jay,,2009-06-01,US-CA-085,1,no,Yard
      1 a,Mary Ann,Western Scrub-Jay,,2009-01-05,US-NV,1,no,Pines
      2,Mary Ann,Western Scrub-Jay,,2009-06-01,US CA,1,no,Park
      """)

    expect result.exit_code == 0 and result.stderr == ""
    expect column_of("sightings.csv", "conversion")
      == ["by range", "by range", "outside every range"]
    expect rows_of("hidden-locations.csv") == ["1 a,US-NV,Pines", "2,US CA,Park"]
    expect column_of("members.csv", "member") == ["Mary-Ann", "Mary Ann"]
  })
}

test "a hyphen is a space in a subspecies too" with scenarios {
  split = """
    from,to,subspecies
    Dark-eyed Junco,Slate-colored Junco,slate-colored
    Dark-eyed Junco,Oregon Junco,oregon
    """

  juncos = Setup {
    revisions: [(2025, split)],
    ranges: "Slate-colored Junco,US-NY,all\nOregon Junco,US-CA,all",
  }

  with_empty_disk(() => {
    result = juncos.convert("""
      1,Ann,Dark-eyed Junco,Slate colored,2009-01-05,US-CA,1,no,Feeder
      2,Ann,Dark-eyed Junco,-,2009-01-05,US-CA,6,no,Feeder
      """)

    expect result.exit_code == 0 and result.stderr == ""
    expect column_of("sightings.csv", "species") == ["Slate-colored Junco", "Oregon Junco"]
    expect column_of("sightings.csv", "conversion") == ["by subspecies", "by range"]
    expect column_of("sightings.csv", "subspecies") == ["Slate colored", "-"]
  })
}

test "a revision that changes only a hyphen sets the spelling" with scenarios {
  herons = Setup {
    revisions: [(2023, "from,to\nBlack-crowned Night-Heron,Black-crowned Night Heron")],
  }

  with_empty_disk(() => {
    result = herons.convert("""
      1,Ann,Black-crowned Night-Heron,,2009-06-01,US-NY,2,no,Marsh
      2,Bo,Black crowned Night Heron,,2009-06-01,US-NY,1,no,Marsh
      """)

    expect result.exit_code == 0 and result.stderr == ""
    expect column_of("sightings.csv", "species")
      == ["Black-crowned Night Heron", "Black-crowned Night Heron"]
    expect column_of("sightings.csv", "conversion") == ["unchanged", "unchanged"]
    expect saved("members/ann.txt").ends_with("Your list is the same.\n")
  })
}

test "a species of only hyphens is refused as empty" with scenarios {
  (setup, recorded, message) = each(
    (scrub_jays, "--", "sightings.csv:2: species is empty"),
    (scrub_jays, "Wren | -", "sightings.csv:2: species needs a name on each side of a |"),
    (
      Setup { ..scrub_jays, revisions: [(2016, scrub_jay_split), (2018, "from,to\nWren,–")] },
      "Wren",
      "2018.csv:2: to is empty",
    ),
    (Setup { ..scrub_jays, ranges: "- -,US,all" }, "Wren", "ranges.csv:2: species is empty"),
    (Setup { ..scrub_jays, sensitive: "-" }, "Wren", "sensitive.csv:2: species is empty"),
  )

  with_empty_disk(() => {
    expect setup.convert("1,Ann,{recorded},,2009-06-01,US-CA,1,no,Yard") == failure(1, message)
  })
}

test "no choice of hyphens or spaces changes a species or what's hidden" (seed: u64)
    with scenarios {
  var plain = Forum.new(seed, sensitive: each(model.species)), rng = random.new(seed)
  if each(false, true) { plain.draw_lists(edit rng) }
  var varied = copy plain
  varied.vary_hyphens(edit rng)
  with_empty_disk(() => {
    expect convert_generated(varied).exit_code == 0
    expect saved("hidden-locations.csv") == plain.hidden_locations()
    expect rows_of("members.csv") == plain.members().map(member => plain.life_list(member).row())

    // A name's first letter is the model's name for it.
    initials = column_of("sightings.csv", "species")
      .map(cell => cell.split_text(" | ").map(name => Text(name[..1])).join(" | "))
    expect initials == csv.rows(plain.converted().join("\n"), ',').map(row => row[2])

    recorded = csv.rows(read_file("s") else panic("it was written"), ',')
    expect column_of("sightings.csv", "original_species") == recorded[1..].map(row => row[2])
    expect column_of("sightings.csv", "subspecies") == recorded[1..].map(row => row[3])
  })
}

// The revisions and forums that the tests of several subjects share.
import ./harness { Setup }

pub const wren_split = """
  from,to,subspecies
  Winter Wren,Winter Wren,hiemalis
  Winter Wren,Pacific Wren,pacificus
  """

pub const plain_wren_split = "from,to\nWinter Wren,Winter Wren\nWinter Wren,Pacific Wren"

pub const wren_ranges = "Pacific Wren,US-CA,all\nWinter Wren,US-NY,all"

pub const goshawk_split = """
  from,to
  Northern Goshawk,American Goshawk
  Northern Goshawk,Eurasian Goshawk
  """

pub const scrub_jay_split = """
  from,to
  Western Scrub-Jay,California Scrub-Jay
  Western Scrub-Jay,Woodhouse's Scrub-Jay
  """

pub const jay_renaming = "from,to\nGray Jay,Canada Jay"

pub const jay_split = "from,to\nCanada Jay,Canada Jay\nCanada Jay,Oregon Jay"

// The sensitive name is neither the first that a Gray Jay has, nor always the last.
pub const jays = Setup {
  revisions: [(2018, jay_renaming), (2023, jay_split)],
  ranges: "Canada Jay,CA,all\nOregon Jay,US-OR,all",
  sensitive: "Canada Jay",
}

pub const wrens_and_jays = Setup {
  revisions: [(2010, wren_split), (2018, jay_renaming)],
  ranges: wren_ranges,
}

// Its members kept posting while it changed its names, and it never adopted the last revision.
pub const busy_forum = Setup {
  revisions: [
    (2010, wren_split),
    (2018, "{scrub_jay_split}\nThayer's Gull,Iceland Gull\nGray Jay,Canada Jay"),
    (2023, goshawk_split),
  ],
  ranges: """
    Pacific Wren,US-CA,all
    Pacific Wren,CA-BC,all
    Winter Wren,CA-BC,5-8
    Winter Wren,US-NY,all
    California Scrub-Jay,US-CA,all
    Woodhouse's Scrub-Jay,US-NV,all
    American Goshawk,US,all
    Eurasian Goshawk,GB,all
    """,
  adopted: "2010,2010-08-01\n2018,2018-08-15",
  extra_columns: [],
}

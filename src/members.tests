import ./chain { chain_of }
import ./sensitive { Sensitive }
import ./sightings { read_rows }

fn members_of(rows: Str) -> List<Member> {
  var spellings = Spellings.new()
  for name in ["A", "B"] { _ = spellings.prefer(name) }
  chain = chain_of(["a,,b,"])
  report_to_each(
    conversion.convert_all(read_rows(rows).sightings, chain, Sensitive()),
    chain,
    spellings,
  )
}

test "members whose names look alike get their own files, all inside the folder" {
  forum: List<Text> = ["Ann", "ann", "../Ann", "ann_2", "Åsa Ö", "小鳥", "???", "é".repeat(200)]
  rows = forum.map(name => "{name},{name},a,,,,,,").join("\n")
  expect members_of(rows).map(member => member.file.trim_prefix("members/")) == [
    "ann.txt",
    "ann_2.txt",
    "ann_3.txt",
    "ann-2.txt",
    "åsa-ö.txt",
    "小鳥.txt",
    "member.txt",
    "é".repeat(30) + ".txt",
  ]
}

test "a bird that wasn't counted is on a life list, but one that wasn't found isn't" {
  expect index_file(members_of("1,Ann,a,,,,0,,\n2,Bo,a,,,,X,,\n3, Bo,b,,,,1,,")) == """
    member,before,after,gained,lost,no_longer_certain,renamed,report
    Ann,0,0,0,0,0,0,members/ann.txt
    Bo,2,1,0,1,0,0,members/bo.txt

    """
}

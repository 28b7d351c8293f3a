// Gives each member a report, in a file of their own.
import unicode
import ./chain { Chain }
import ./conversion { Converted }
import ./csv_file { CsvFile }
import ./habits
import ./life_list { Record }
import ./names { Candidates, Spellings }
import ./renamings
import ./report { Entry, Report }
import ./sightings { Sighting }

pub data Member { name: Text, file: Text, report: Report }

// Leaves room for a number and an extension, in what any disk allows for a name.
const max_stem_bytes = 60

// A stem has no _, so a number after one can't make another member's stem.
fn file_stem(member: Str) -> Text {
  var spaced = ""
  for char in unicode.name_key(member).chars {
    spaced.push_char(if unicode.is_letter(char) or char.is_digit() { char } else { ' ' })
  }

  stem = spaced.first_bytes(max_stem_bytes).words().list().join("-")
  if stem.is_empty() { "member" } else { stem }
}

fn entry_for(converted: Converted, chain: Chain) -> Entry {
  Entry {
    id: unicode.trim(converted.sighting.written.id),
    record: record_for(converted.sighting, converted.verdict.species, chain),
    reason: converted.verdict.reason,
  }
}

fn record_for(sighting: Sighting, after: Candidates, chain: Chain) -> Record {
  claim result.before == sighting.species and result.after == after
  claim if sighting.species is [only] {
    result.renamings == renamings.certain(chain, sighting.versions, only, sighting.subspecies)
      and (any version in sighting.versions {
        result.skipped == habits.skipped(chain, version, only, sighting.subspecies)
      })
      and every version in sighting.versions {
        if habits.skipped(chain, version, only, sighting.subspecies) returns count {
          result.skipped <= count
        }
      }
  }

  var record = Record { before: sighting.species, after }
  if sighting.species is [name] {
    // A record skips the fewest revisions from the earliest of its versions.
    record.skipped = habits.skipped(chain, sighting.versions[0], name, sighting.subspecies)
    record.renamings = renamings.certain(chain, sighting.versions, name, sighting.subspecies)
    prove every version in sighting.versions {
      if habits.skipped(chain, version, name, sighting.subspecies) returns count {
        record.skipped <= count
      }
    } by {
      habits.skips_no_fewer(chain, sighting.versions[0], version, name, sighting.subspecies)
    }
  }

  record
}

// The sightings that count toward this member's life list.
spec fn counted_for(all: [Converted], member: Text) -> List<Converted> {
  all.filter(converted => converted.sighting.member == member and converted.sighting.birds != 0)
}

spec fn are_at(counted: [Converted], all: [Converted], positions: [Int]) -> Bool {
  counted.size == positions.size
    and every index, at in positions { 0 <= at < all.size and counted[index] == all[at] }
}

fn positions_by_member(all: [Converted]) -> Map<Text, List<Int>> {
  claim every converted in all { result.has(converted.sighting.member) }
  claim every member, own in result { are_at(counted_for(all, member), all, own) }

  var positions = Map<Text, List<Int>>()
  for at, converted in all {
    invariant every done in all[..at] { positions.has(done.sighting.member) }
    invariant every member, own in positions { are_at(counted_for(all[..at], member), all, own) }

    edit own = positions.get_or_insert(converted.sighting.member, [])

    // A count of 0 says that the bird was looked for and not found.
    if converted.sighting.birds != 0 { own.push(at) }
  }

  positions
}

spec fn records_of(all: [Converted], chain: Chain, member: Text) -> List<Record> {
  counted_for(all, member)
    .map(converted => record_for(converted.sighting, converted.verdict.species, chain))
}

// Returns the members in the order of their first sightings.
pub fn report_to_each(all: [Converted], chain: Chain, spellings: Spellings) -> List<Member> {
  // Every member has a report, whose changes are those of all their own sightings and no others.
  claim every converted in all {
    any member in result { member.name == converted.sighting.member }
  }

  claim every member in result {
    member.report.changes.are_true_of(records_of(all, chain, member.name))
  }

  positions = positions_by_member(all)
  var members = List<Member>(), stems = Map<Text, Int>()
  for name, own in positions {
    stem = file_stem(name)
    stems.increment(stem)
    file = if stems[stem] == 1 { "members/{stem}.txt" } else { "members/{stem}_{stems[stem]}.txt" }
    entries = own.map(at => entry_for(all[at], chain))
    prove entries.map(entry => entry.record) == records_of(all, chain, name)
    members.push(Member { name, file, report: report.write(name, entries, spellings) })
  }

  members
}

const headings: List<Text> = [
  "member", "before", "after", "gained", "lost", "no_longer_certain", "renamed", "report",
]

pub fn index_file(members: [Member]) -> Text {
  var file = CsvFile(headings)
  for member in members {
    changes = member.report.changes
    file.add([
      member.name,
      "{changes.before.size}",
      "{changes.after.size}",
      "{member.report.gained_count()}",
      "{member.report.lost_count()}",
      "{changes.uncertain.size}",
      "{member.report.renamed.size}",
      member.file,
    ])
  }

  file.into_text()
}

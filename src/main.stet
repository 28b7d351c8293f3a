// The command. It reads and checks every input before it writes anything.
import cli
import file_trees
import io
import printf
import system
import ./chain { Chain, Step }
import ./conversion
import ./export
import ./gaps
import ./members
import ./names { Name, Spellings }
import ./ranges { RevisionSummary }
import ./revisions { Revision }
import ./sensitive { Sensitive }
import ./sheet { BadSheet, Problem }
import ./sightings
import ./totals
import ./versions { Adoption }
import ./warnings

// The results' folder is the only thing that's ever written.
claim never uses files except [
  files.read,
  file_trees.save_tree_with,
  file_trees.TreeWriter.add_file,
]

type Files = List<cli.File> where it.size > 0

// Moves sightings onto a revised species list, and tells each member how their life list changes.
data Options {
  sightings: cli.File,   // the records: id,member,species,subspecies,date,region,count,hidden
  ranges: cli.File,      // where species occur: species,region,months[,revision]
  sensitive: cli.File?,  // species whose locations are always hidden: species
  adopted: cli.File?,    // the day when the forum began using each revision: revision,date
  out: cli.File,         // a new folder for the results
  gaps: Bool,            // also list where sightings are outside every range
  revisions: Files,      // the revisions, oldest first: from,to[,subspecies,new_subspecies]
}

Options is cli.Cli { out as "--out FOLDER", revisions as "REVISION" }

type Failure = invalid(file: Text, problems: List<Problem>) | unreadable(Text) | unsaved(Text)

data ResultFile { name: Text, text: Text }

fn read<T: Owned>(file: cli.File, parse: fn(Str) -> T fails BadSheet) -> T {
  text = io.read_text(file.path()) catch e { fail Failure.unreadable(e.unquoted()) }
  parse(text) catch e { fail Failure.invalid(file.text(), e.problems) }
}

// The ranges' names are kept apart, since they have no say in how the results spell a species.
fn read_chain(options: Options, edit spellings: Spellings, edit in_ranges: Spellings) -> Chain {
  var in_order = List<Revision>(), summaries = List<RevisionSummary>(), retired = Set<Name>()
  for file in options.revisions {
    revision = read(file, text => revisions.parse(text, retired, edit spellings))
    revision.update_retired(edit retired)
    summaries.push(RevisionSummary { file: file.text(), retired, changed: revision.changed() })
    in_order.push(revision)
  }

  by_revision = read(options.ranges, text => ranges.parse(text, summaries, edit in_ranges))
  List.filled_by(in_order.size, at => Step { revision: in_order[at], ranges: by_revision[at] })
}

fn read_sensitive(options: Options) -> Sensitive {
  file = options.sensitive else return Sensitive()
  read(file, sensitive.parse)
}

fn read_adoption(options: Options) -> Adoption {
  files = options.revisions.map(file => Text(file.text()))
  adopted = options.adopted else return Adoption { files }
  read(adopted, text => versions.parse(text, files))
}

// The folder appears whole or not at all, and only its owner can read it.
fn save(folder: cli.File, files: [ResultFile]) {
  options = system.TreeOptions {
    max_total_bytes: Size.largest(),
    max_entries: Size.largest(),
    allow_empty_target: true,
  }

  file_trees.save_tree_with(folder.path(), options, tree => {
    for file in files { tree.add_file(file.name, add => add(file.text)) }
  }) catch e {
    if e.code == "exists" {
      fail Failure.unsaved("{folder.text()} already exists. Name a new or empty folder")
    }

    fail Failure.unsaved("couldn't save the results: {e.operator_message()}")
  }
}

fn run(options: Options) {
  // The results are saved in one go, and a run neither succeeds nor prints its totals without that.
  claim file_trees.save_tree_with.calls.size <= 1
  claim if succeeds { file_trees.save_tree_with returned _ }
  claim before Console.print(_) { file_trees.save_tree_with returned _ }

  var spellings = Spellings.new(), in_ranges = Spellings.new()
  chain = read_chain(options, edit spellings, edit in_ranges)
  sensitive = read_sensitive(options)
  adoption = read_adoption(options)
  input = read(options.sightings, text => sightings.parse(text, adoption, edit spellings))
  all = conversion.convert_all(take input.sightings, chain, sensitive)
  reported = members.report_to_each(all, chain, spellings)

  headings = input.location_headings
  var files: List<ResultFile> = [
    ResultFile { name: "sightings.csv", text: export.sightings_file(all, headings, spellings) },
    ResultFile { name: "hidden-locations.csv", text: export.hidden_locations_file(all, headings) },
    ResultFile { name: "members.csv", text: members.index_file(reported) },
  ]

  for member in reported {
    files.push(ResultFile { name: member.file, text: member.report.text })
  }

  save(options.out, files)

  for warning in warnings.find(all, chain, sensitive, spellings, in_ranges) {
    tell("warning: {warning}")
  }

  for line in totals.text(all, reported.size).lines() { Console.print(line) }
  if options.gaps {
    for line in gaps.list(all, spellings).lines() { Console.print(line) }
  }
}

const problems_shown = 20

fn tell(message: Str) {
  io.print_error("resight: {printf.replace_control_chars(message)}")
}

fn Failure.report(self) -> u8 {
  match self {
    :invalid(file, problems) => {
      for problem in problems.first_items(problems_shown) {
        tell("{file}:{problem.line_number}: {problem.message}")
      }

      if problems.size > problems_shown {
        tell("{file}: and {problems.size - problems_shown} more")
      }

      1
    }
    :unreadable(message) => {
      tell(message)
      2
    }
    :unsaved(message) => {
      tell(message)
      3
    }
  }
}

fn read_options() -> Options {
  options = cli.read<Options>("resight", reject_repeats: true)

  // That only refuses repeats of the options that take a value.
  args = Env.args()
  options_end = args.find_where(arg => arg == "--") else args.size
  if args[..options_end].count(arg => arg == "--gaps") > 1 {
    fail cli.invalid("resight", "--gaps was given twice")
  }

  options
}

fn main() -> u8 {
  options = read_options() catch e { return cli.report(e) }
  run(options) catch failure { return failure.report() }
  0
}

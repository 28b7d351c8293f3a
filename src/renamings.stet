// The names that a record takes with no split, which its member may have recorded it under later.
import ./chain { Chain }
import ./lists { Lists }
import ./names { Name }

// The record has taken this name by the end of the first `count` revisions.
pub data Renaming { name: Name, count: Size }

// Follows a name from the revision at `first` until it's split.
fn until_split(steps: Chain, first: Size, recorded: Name) -> List<Renaming> {
  var found = List<Renaming>(), name = recorded
  for at in first..steps.size {
    rules = steps[at].revision.by_old_name.get(name) else continue
    if rules.any(rule => rule.to != rules[0].to) { break }
    name = rules[0].to
    found.push(Renaming { name, count: at + 1 })
  }

  found
}

// Returns those that a record goes through whichever of these lists it's on.
pub fn certain(steps: Chain, possible: Lists, recorded: Name, subspecies: Name?) -> List<Renaming> {
  by_list = chain.distinct_lists(steps, possible, [recorded]).map(used => {
    until_split(steps, chain.skipped(steps, used, recorded, subspecies), recorded)
  })

  by_list.flat_map(own => own).filter(renaming => {
    by_list.all(own => own.any(its => its.name == renaming.name and its.count <= renaming.count))
  })
}

// Returns a record's species and the reason, as in "b|c overlap".
pub fn seen(
  chain: Chain,
  recorded: Candidates,
  region: Text?,
  subspecies: Name? = none,
  version: Version = 0,
) -> Text {
  verdict = resolve(chain, version, recorded, subspecies, Place { region, months: places.all_year })
  "{verdict.species.join("|")} {verdict.reason.name}"
}

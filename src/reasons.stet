// The reason that's given for a sighting's new species.
import ./chain { Chain }
import ./journey { Journey }
import ./names { Candidates }
import ./places { Place }
import ./ranges { Ranges }

// How a sighting came to be one species, or why it's still several.
pub table Reason | label: Str {
  unchanged      | "unchanged"
  renamed        | "renamed or lumped"
  by_subspecies  | "by subspecies"
  by_range       | "by range"
  overlap        | "ranges overlap"
  out_of_range   | "outside every range"
  no_range       | "range not supplied"
  no_region      | "no region recorded"
  as_recorded    | "recorded as either-or"
  list_unknown   | "list unknown"
}

fn reason_for_doubt(final: Ranges, species: Candidates, place: Place) -> Reason {
  if place.region is none { return :no_region }
  if species.any(name => final.fit(name, place) is :unknown) { return :no_range }
  if species.any(name => final.fit(name, place) is :inside) { :overlap } else { :out_of_range }
}

pub fn reason_for(
  chain: Chain,
  recorded: Candidates,
  journeys: [Journey],
  species: Candidates,
  place: Place,
) -> Reason {
  if species.size > 1 and recorded.size > 1 {
    :as_recorded
  } else if species.size > 1 {
    reason_for_doubt(chain[chain.size - 1].ranges, species, place)
  } else if journeys.any(journey => journey.end.used_range) {
    :by_range
  } else if journeys.any(journey => journey.end.used_subspecies) {
    :by_subspecies
  } else if species == recorded {
    :unchanged
  } else {
    :renamed
  }
}

// Gives each sighting its new species.
import ./chain { Chain, Verdict }
import ./sightings { Sighting }

pub data Converted { sighting: Sighting, verdict: Verdict, is_hidden: Bool }

fn convert(take sighting: Sighting, steps: Chain) -> Converted {
  claim result.sighting == old sighting
  claim result.is_hidden == (old sighting).is_hidden

  verdict = chain.resolve(steps, sighting.species, sighting.subspecies, sighting.place)
  Converted { is_hidden: sighting.is_hidden, sighting, verdict }
}

pub fn convert_all(take all: List<Sighting>, steps: Chain) -> List<Converted> {
  // No sighting is lost, doubled, moved or altered.
  claim result.size == (old all).size
  claim every at, converted in result { converted.sighting == (old all)[at] }

  // What was hidden stays hidden.
  claim every converted in result {
    if converted.sighting.is_hidden { converted.is_hidden }
  }

  var done = List<Converted>()
  for sighting in take all { done.push(convert(sighting, steps)) }
  done
}

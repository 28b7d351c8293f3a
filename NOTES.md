# Notes

## Open questions
- **May a hidden location decide a split?** Here it does, like any other. The new name then says
  which species' range the bird was in, though never the place.
- **Is a location hidden by its record or by its species?** The spec allows both readings, so either
  one hides it.
- **What if a sighting fits none of the successors?** It may be a vagrant, so it stays an either-or
  record of them all.
- **Which list do the records use?** All are taken to use the list from before the first revision,
  whatever their dates. If the forum changed lists partway, convert each part with its own chain.

## Rules that must always hold
1. No sighting is lost or doubled, and its count of birds doesn't change.
2. The name that I recorded is kept with my sighting.
3. A location that was hidden stays hidden.
4. The subspecies that I recorded comes before where I was.
5. A sighting that fits several species stays an either-or record. Nothing is guessed.
6. My report says truly what I gained, lost or can no longer be sure of, and an either-or record
   never puts a species on my life list.
7. A run writes all of its results or none, and overwrites nothing.

# Notes

## Open questions
- **Which mean elements?** SPEC.md doesn't name a theory. Published elements are two-line element
  sets (TLEs), which only have a meaning under SGP4, so that's what is read, fitted and printed.
- **Should the epoch or the drag term move?** SPEC.md refines six elements, so both stay as given.
- **May a timestamp have fewer than three decimals?** `04.5Z` and `04.500Z` are the same millisecond,
  and only one can print back as the same text. So only `2027-01-05T17:42:04.500Z` is accepted.

## Rules that must always hold
1. My azimuth error is in whole milli-degrees, from -180° up to but not including +180°, and differs
   from the raw difference only by whole turns.
2. The time of my sighting prints back exactly as I wrote it.
3. No accepted step raises the total weighted residual.
4. A rejected step increases the damping, and leaves the elements untouched.
5. Eccentricity stays at or above zero and below one, and mean motion stays positive, throughout
   the fit.
6. The elements that I'm given never fit the sightings that were kept worse than those I began with.

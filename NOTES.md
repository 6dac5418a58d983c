# Notes

## Rules that must always hold
They hold whatever I choose to fit.

1. My azimuth error is in whole milli-degrees, from -180° up to but not including +180°, and differs
   from the raw difference only by whole turns.
2. The time of my sighting prints back exactly as I wrote it.
3. No accepted step raises the total weighted residual.
4. A rejected step increases the damping, and leaves the elements untouched.
5. Eccentricity stays at or above zero and below one, and mean motion stays positive, throughout the
   fit.
6. The printed set never fits the kept sightings worse than the one I began with.
7. I'm never told that the timing is good when the kept sightings miss by more than four times their
   accuracy, or when my two latest sightings are both outliers. The miss counts before it's rounded,
   and even if the starting set is given back. Latest goes by time, and in a tie, by the later line.
8. An element or drag term that isn't fitted is printed exactly as I gave it, and is what the
   residuals and passes are worked out from.
9. With `--no-negative-drag`, a drag term that the fit finds is never negative. Where the fit ends
   on a term of zero or more without that option, the option changes nothing.
10. I'm warned of the tilt exactly when it's over 5°, before rounding. The tilt is the angle between
    the planes of the starting and printed sets, from their inclinations and nodes as written. It
    runs from 0° to 180°, so an orbit that goes the other way around the same plane is warned of.

## Other rules
These add to SPEC.md and README.md. Here m is half the number of things that are fitted, rounded up.
A low orbit takes under 225 minutes, and a full pass has three or more sightings.

### Residuals and outliers
- The total weighted residual is the sum of
  ((azimuth error × cos(seen elevation))² + elevation error²) / accuracy². It includes the part of
  a milli-degree that the printed errors round away. "On the sky" is the square root of that
  numerator, which is the true angle only for a small miss.
- A sighting is an outlier if it misses by more than four times its accuracy, or proportionately
  more if most sightings are worse than they say. The best m don't count toward that "most", as any
  m can be fitted exactly. Sightings are judged again after each fit, up to ten times, and then the
  last verdicts stand.
- A sighting at a time when the elements give no position is an outlier, with dashes for a residual.
  If the fit keeps one for which only the starting elements give none, as after a satellite was
  raised, their total is shown as a dash. The run is then refused, naming that line, unless the
  printed set has a miss within 4, even if its drag term stopped at zero. If they give none for too
  many to leave out, a refusal names the first of them all, and a fit is only tried for a low orbit
  with three full passes, or four if both the mean motion and the drag term are fitted.
- A one-day or half-day orbit gives no position more than a century from its epoch.

### The search
- Fits start from the place along the given orbit that best matches most of the sightings. If the
  anomaly is held, that place is reached by a fitted node, perigee, mean motion or drag term.
- They also start from up to 12 other mean motions and 12 other drag terms, if those are fitted and
  the sightings within 60 days of the middle one span at least half an orbit. The range of 0.1
  revolutions a day, or 0.2 with another drag term, limits where fits start, and not where they end.
  Other drag terms take two passes, or three if the mean motion is fitted too.
- Of over 70 sightings, a sample is searched, and then all are fitted from where that ends. The
  search for outliers also gives up early on a fit that crawls. So when the sightings settle too
  little, the total may end well above the lowest.
- If the best eccentricity or inclination would be negative, as when the held perigee or node is on
  the wrong side, it's zero.
- If a fit of the eccentricity ends at 0.0001 or less, with a miss over 2, it's tried again with
  the eccentricity and perigee held at first. That fit is used only if it's clearly better.
- When fits are compared, an outlier counts as if it missed by just the limit for one. Two that
  differ by under half a turn over the sightings have the same mean motion, and then the fit from
  the starting set stands unless the other is clearly better.
- Other planes are tried for a high orbit whose fit has an inclination under 3°, and there are 24.
  Of the fits that aren't clearly worse than the best, one that ran out of steps comes last. Then
  one that's within 0.01° of the starting inclination and 15° of the starting node stands, or else
  the one with the lowest total, in which an outlier counts as missing by four times its accuracy.
- In looking for a mistimed pass, the search is made again without each full pass, if that leaves
  three. Of over six, every sixth is left out at once. The same goes for the two parts of what may
  be overlapping passes. A fit that's found so replaces the first only if it's clearly better over
  all the sightings. It's then fitted to all that it doesn't miss, unless that makes it clearly
  worse.
- With `--no-negative-drag`, the fit is first made as without it. The term stops at zero if it would
  be printed negative, or if the run would be refused with a best term that's negative. The rest is
  then searched for again, and the sightings are judged again, but a positive term with another
  count of turns isn't looked for. If the starting set is no worse than the set with zero, it's
  given back as it was written, even as ` 00000+0`, and the outliers are those that it misses.

### The printed set
- A fitted drag term is rounded to five digits, the first not zero, as in ` 84000-4`, `-11606-3` or
  ` 50000+0`. One that's too small for that is ` 00000-0`. If the rounding raises the total by over
  0.05, the rest of what was chosen is fitted again to suit it. Residuals, the new total and passes
  use the term as printed. The comparison has a row for it only when it's fitted, even if it stopped
  at zero, with each set's columns as written.
- If rounding each element to its nearest digit raises the total by over 0.005 for each kept
  sighting, other last digits are tried, and the set with the lowest total is printed. Angles that
  trade off, such as a round orbit's perigee and anomaly, may then move by many digits together.

### Timing and passes
- The stated timing is for the worst moment when the satellite is above the horizon, by day or
  night, in the day after the last kept sighting. It's never less than a day's drift from the doubt
  in the mean motion, or if the drag term is fitted, than that day's drift from the doubt in both.
  It allows for the doubt in just what was fitted.
- The sky is dark while the Sun is at least 6° below the horizon. Brightness isn't considered.
  Passes are found to the second, and are cut off at the ends of the search, which stops early at
  the first second when the elements give no position.
- UTC stands in for UT1, and light time and polar motion are ignored, which can shift a low
  satellite by a few hundredths of a degree.

### Input and output
- A TLE with a wrong checksum is refused, and so is a sighting in a leap second (23:59:60).
- Output counts as lost if a pipe's reader has gone before it's written, as well as on a full disk.

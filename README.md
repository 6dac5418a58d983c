# Sighting Element Refitter

Refits a satellite's two-line element set (TLE) to your own timed sightings, by SGP4 and damped
least squares. It prints the new set, each sighting's residual, the sightings that it judged
outliers, and the next visible passes.

## Running it

    stet build
    tmp/main example/start.tle example/sightings.txt --latitude 52.2 --longitude 0.12 --height 20 \
      --accuracy 0.05 --from 2027-01-07T12:00:00Z --days 1

That prints [example/report.txt](example/report.txt). The first file holds one TLE, with or without
a name above it. The second has a line for each sighting, and `#` starts a comment:

    # time (UTC)              azimuth  elevation  accuracy (optional)
    2027-01-06T18:29:28.783Z  139.08   28.14
    2027-01-06T18:30:00.170Z  129.94   30.72      0.2

Write times exactly like that, with three decimals. Angles are in degrees, with azimuth from north
through east. Give the elevation without refraction, as a star's catalog position does. The
accuracy is one standard deviation on the sky, and should allow for your timing: a low satellite
moves up to a degree a second.

| Option | Meaning | Default |
|-|-|-|
| `--latitude`, `--longitude` | your site, in degrees north and east | required |
| `--height` | meters above the WGS 84 ellipsoid | 0 |
| `--accuracy` | of sightings that don't give their own | 0.1 |
| `--from`, `--days` | when to look for passes | now, 3 |
| `--min-elevation` | the lowest that counts as visible | 10 |

It needs three sightings, but **use two or more passes**. One pass seldom settles an orbit, and the
report warns you when the sightings don't. The exit code is 1 for files that are invalid or can't be
fitted, 2 for a wrong option or an unreadable file, and 3 if the output was lost.

## What's proved

- Wrapping an azimuth error gives whole milli-degrees from -180° up to but not including +180°,
  congruent to the raw difference modulo 360°. Every residual's azimuth error is wrapped that way.
  Rounding the raw difference to milli-degrees is only tested.
- A step is accepted exactly when it leads to an ellipse with a lower total weighted residual. A
  rejected step increases the damping and leaves the elements untouched.
- The elements that a fit holds always have an eccentricity from zero up to but not including one,
  and a positive mean motion.
- The new elements, after rounding to a TLE's digits, have no higher a total than the starting ones,
  over the same sightings and weights. That the total is the right sum, over the sightings that
  aren't outliers, is only tested.
- Every millisecond of the years 0 to 9999, written as above, is read as that millisecond.

## What's checked on every call

- A timestamp is accepted only if its milliseconds print back as the same text.

## What's only tested

- SGP4, against published positions for low, eccentric, half-day and geostationary orbits, to a
  centimeter. Sidereal time, look angles and the Sun, against published examples.
- That the fit finds the true orbit and the blunders in simulated sightings, and that the timing
  uncertainty is the right size. It hasn't been tried on real sightings.
- The derivatives, against finite differences, and the passes, against a second, simpler geometry.
- Reading the files, and that the report prints the right elements, times and residuals.

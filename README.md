# Sighting Element Refitter

The published orbit of an old or maneuvering satellite drifts, until the satellite no longer appears
when and where you expect it. This command mends that from your own observations. You give it your
site, a two-line element set (TLE) and your timed sightings. It fits the set to them, by SGP4 and
damped least squares, and prints the new set, how well each sighting agrees with it, and the next
visible passes.

## Running it

These commands build the program, and fit the example that comes with it:

    stet build
    tmp/main example/start.tle example/sightings.txt --latitude 52.2 --longitude 0.12 --height 20 \
      --accuracy 0.05 --from 2027-01-07T12:00:00Z --days 1

The first file holds one TLE, with or without a name above it. The second has a line for each
sighting, and `#` starts a comment:

    # time (UTC)              azimuth  elevation  accuracy (optional)
    2027-01-06T18:29:28.783Z  139.08   28.14
    2027-01-06T18:30:00.170Z  129.94   30.72      0.2

Write times exactly like that, with three decimals. Angles are in degrees, with azimuth from north
through east. Give the elevation without refraction, as a star's catalog position does. The
accuracy is one standard deviation on the sky, and should allow for your timing: a low satellite
moves up to a degree a second.

Three sightings are the fewest for all six elements, but one pass seldom settles an orbit. So **use
two or more passes**, best on different parts of the orbit, such as an evening and a morning one.

| Option | Meaning | Default |
|-|-|-|
| `--latitude`, `--longitude` | your site, in degrees north and east | required |
| `--height` | meters above the WGS 84 ellipsoid | 0 |
| `--accuracy` | the accuracy of sightings that don't give their own | 0.1 |
| `--fit` | what to fit, as below | `elements` |
| `--no-negative-drag` | stop a fitted drag term at zero, as below | off |
| `--from`, `--days` | when to look for passes | now, 3 |
| `--min-elevation` | the lowest elevation that counts as visible | 10 |

The exit code is 1 for files that are invalid or can't be fitted, 2 for a wrong option or an
unreadable file, and 3 if the output was lost.

## Reading the report

The example prints [example/report.txt](example/report.txt). It begins with the new set, which you
can save and use in place of the old one:

    New elements
    EXAMPLE R/B
    1 99001U 85999B   26355.50000000  .00000210  00000-0  84000-4 0  9994
    2 99001  71.0271  48.2871 0016550 105.4892 254.6612 14.14822830 12344

                                     start          new
    inclination (deg)              70.9948      71.0271
    ascending node (deg)           48.3873      48.2871
    eccentricity                 0.0018400    0.0016550
    argument of perigee (deg)     112.4000     105.4892
    mean anomaly (deg)            248.4430     254.6612
    mean motion (rev/day)      14.14735111  14.14822830
    total weighted residual      806662.61        12.71

    Timing is good to about 0.39 s for each day ahead, unless the drag changes.

The *total weighted residual* adds up the square of each kept sighting's error, measured in its own
accuracy. A good sighting adds about 1 or 2, so 12.71 for these ten is a good fit. You never get
a set that fits worse than the one you began with: if the fit is no better, that one is given back.

The *timing* is one standard deviation of how early or late the satellite may be. Here, a pass three
days ahead should be within a second or two of its time.

    Residuals (seen minus predicted, in degrees)
    line  time                      azimuth  elevation  on the sky
       3  2027-01-03T06:01:39.673Z   -0.038     -0.022       0.039
       4  2027-01-03T06:02:30.060Z   +0.043     -0.018       0.041
       5  2027-01-03T06:04:10.834Z   +0.014     +0.002       0.013
       6  2027-01-04T04:05:54.346Z   +0.022     -0.003       0.019
       7  2027-01-04T04:06:56.257Z   +0.015     +0.003       0.015
       8  2027-01-05T05:34:16.740Z   +0.056     -0.002       0.050
       9  2027-01-05T05:34:39.877Z   +0.570     +0.348       0.624  outlier
      10  2027-01-05T05:35:17.151Z   -0.125     +0.065       0.134
      11  2027-01-06T18:28:26.009Z   -0.061     +0.002       0.057
      12  2027-01-06T18:29:28.783Z   +0.067     +0.022       0.063
      13  2027-01-06T18:30:00.170Z   -0.039     -0.050       0.060

    Outliers, left out of the fit: line 9

Each *residual* says how far the sighting on that line of your file is from the new orbit. An
*outlier* disagrees with the others so much that it's left out of the fit and of both totals. The
time on line 9 was three seconds late.

    Visible passes above 10 degrees, from 2027-01-07T12:00:00Z to 2027-01-08T12:00:00Z
    pass            time                  azimuth  elevation
       1  appears   2027-01-07T18:11:31Z    167.6       10.0
          highest   2027-01-07T18:16:25Z    106.3       32.2
          vanishes  2027-01-07T18:16:40Z    101.0       32.1
       2  appears   2027-01-07T19:54:46Z    229.5       10.0
          highest   2027-01-07T19:58:34Z    255.2       39.9
          vanishes  2027-01-07T19:58:34Z    255.2       39.9

A pass is listed while the satellite is high enough and sunlit, and your sky is dark. Both of these
vanish high up, as the satellite enters the Earth's shadow.

## Choosing what to fit

Give `--fit` any of `inclination`, `node`, `eccentricity`, `perigee`, `anomaly`, `motion` and
`drag`, with commas between. `elements` stands for the first six. The rest is held at its value for
the epoch, and printed as you gave it. It takes half as many sightings as things are fitted, rounded
up. With `anomaly` fitted, the satellite may start anywhere along its orbit.

- **For one pass, use `--fit anomaly,node`.** That mends how early or late the satellite is, and how
  far to one side. All six elements from one pass usually predict worse than the old set.
- **For a low orbit that you've followed for a week or two, use `--fit elements,drag`,** above all
  if the first or last passes are called outliers without it. Three sightings on each of six passes
  within two weeks are enough, even if the drag term starts at zero or at twice the true one. Leave
  `drag` out for a few passes or a high orbit, which say little about it.
- **After a burn, fit all six elements.** For a low orbit, make at least three sightings on each of
  three or more passes within a week, or four if `drag` is fitted too. The starting mean motion may
  then be up to 0.1 revolutions a day too high or too low, with the satellite anywhere along its
  orbit.
- **If you fit `drag` for a satellite that can't climb, add `--no-negative-drag`.** A few passes of
  a dead rocket body often give a negative drag term by chance. The option uses zero in its place,
  and fits the rest of what you chose to suit that. The term still counts as fitted, and the timing
  allows for the same doubt in it. A term that isn't fitted is left as it is. Leave the option out
  for a satellite that's raising its orbit, as zero can miss that widely.

## Warnings, and what to do about them

A warning changes neither the fit nor the exit code. The first of these four messages that applies
takes the place of the timing.

1. **"The kept sightings miss by … times their accuracy."** The *miss* is the square root of the new
   total divided by the number of kept sightings, and it's over four. Don't rely on the new set.
   Check the times, the angles, the site and the accuracy. If you held some elements, try fitting
   them too.
2. **"These sightings don't pin down the orbit."** The timing would be over 30 s a day, or the new
   set brings the satellite down within a day of the last kept sighting. Add sightings from another
   pass, or fit just `anomaly,node`.
3. **"The latest sightings are outliers."** Your two latest sightings were both left out, so the
   orbit may have changed. Check their times, or fit again without the earlier sightings.
4. **"No timing is given."** You held some of the six elements, which it lists, and the timing would
   depend on how good those are. Nothing is wrong. Fit all six when you have enough passes.

Either or both of these two can follow, in this order.

- **"The fit was still improving when it ran out of steps."** The last fit stopped after 500 steps,
  so a better set may exist. Check the sightings, add some from another pass, or fit fewer things.
- **"The new orbit is tilted … degrees from the starting one."** The *tilt* is the angle between the
  two planes, and it's over 5°. Check that the times are UTC, and check the date and the longitude.
  A very stale set may really be tilted.

## Limits

**The warnings don't catch everything.** A burn before just one sighting may go unnoticed, and so
may a small one that the fit takes up. A small slip in the clock, the date or the longitude may tilt
the orbit by too little for a warning.

**Too few passes may fit several mean motions,** as two that are weeks apart often do. Then you get
the one that's nearest the starting one, which after a burn may not be the true one. There's no
warning, and the stated timing doesn't allow for that, so passes may be minutes off. A mean motion
counts as fitting if its miss is at most 1, or its total is within 9 of the lowest. That 9 is scaled
up if most sightings are worse than they say. Any other fit is *clearly worse*.

**A pass that's mistimed as a whole can bend the orbit to suit it.** For a low orbit, with
`--fit elements` and four or more passes of three or more sightings within a week, you get an answer
that isn't clearly worse than the fit without that pass. Three passes can't settle which is wrong.
Nor is a pass left out if it holds about half of your sightings or more. **When `drag` is fitted, a
mistimed pass can still be kept,** and the same goes when any of the six elements is held.

**With `--no-negative-drag`, a starting set with a negative term is still given back if it beats
zero,** and the report doesn't say why. Start from the old set, and not from a refit with a negative
term, or type a zero (` 00000-0`) in its place and mend the checksum.

**That option can also turn a result into a refusal,** if the satellite is raising its orbit and its
starting set comes down before a kept sighting. The refusal blames the starting elements.

**The epoch stays as given.** If it's old, the last digits of the elements are chosen together. For
an ordinary low orbit, an epoch up to 1,000 days old and nine sightings good to 0.002°, that leaves
the total within 1 of the best unrounded fit's. Finer or more sightings can lose more.

**A geostationary orbit's plane may stay in doubt.** The Sun and the Moon can bring different planes
at the epoch to much the same place by your sightings. The fit tries many, if the inclination, node
and perigee are all fitted. If your sightings can't tell two apart, it keeps the one with the
starting plane, or else takes the lower total. So the set fits as well as the true one, but its
inclination may still be off by some hundredths of a degree, and by up to 0.15° more for each month
since the epoch. The node of so flat an orbit may be far off too. Sightings over more weeks help.

**The fit may stick where SGP4 jumps,** or be rounded to the wrong side of a jump, despite what's
promised here. SGP4 jumps:

- at an eccentricity of 0.5, for a half-day orbit.
- at an eccentricity of 0.0001 or a perigee near 220 km, under heavy drag. Months of ordinary drag
  since the epoch count as that, and then an eccentricity of up to about 0.0002 can stick.
- at an inclination of 3° or about 11.5°, or a node of 0°, for a high orbit (225 minutes or more).

The fit can also miss when drag changes the mean motion by a quarter of a revolution a day or so
between the epoch and the sightings. You then get a poorer fit than the true set, which doesn't
always miss by enough for a warning. If there is one, it blames the sightings.

**Passes may be listed after the satellite has come down,** if that was before `--from`. The search
only notices when the orbit next meets the ground.

## What's proved

`stet prove` shows that the following hold for every input. Apart from the wrapping of an azimuth
error, they speak of runs that finish. Nothing is proved about panics or running time. Nor is it
proved that the fit finds the best orbit, or marks the right outliers.

Here n is the number of sightings, and m is half the number of things fitted, rounded up.

- Each residual's azimuth error is in whole milli-degrees, from -180° up to but not including +180°.
  It differs only by whole turns from the raw difference, rounded to the nearest milli-degree.
- Every millisecond of the years 0 to 9999, written as above, is read as that millisecond.
- Each line that isn't blank or a comment gives exactly one sighting, in order, or else the file is
  refused. Splitting a line into fields and reading its angles are only tested.
- A step is accepted exactly when it leads to an ellipse with a lower total weighted residual, and
  nothing else changes a fit's elements. A rejected step increases the damping and leaves the
  elements untouched. A fit runs out of steps only after 500. A run makes several fits, with
  different starts and weights, and this holds within each.
- Throughout a fit, the eccentricity is at least zero and below one, and the mean motion is
  positive.
- A total is the sum of each residual's squared angle on the sky times its weight, or is infinite if
  a residual is missing. Working out those angles from the wrapped errors is only tested.
- The totals count exactly the sightings that aren't marked as outliers, each weighted by one over
  the square of its own accuracy. At most (n - m) / 2 are marked, however widely they miss, so more
  than half, and at least m, are kept.
- The new set, as rounded to a TLE's digits, has a lower total over the kept sightings than the
  starting set, or else the starting set is given back.
- Sightings are refused as too few exactly when there are fewer than m.
- A run isn't refused for lack of a position if the starting set gives one for every sighting. It's
  always refused if that set gives none for more than (n - m) / 2, unless a low orbit was seen on
  enough passes to show a burn. Counting those passes, and the cases between, are only tested.
  Nothing is proved about when a fit is refused as one that a TLE can't hold.
- When the miss is over four, you get the warning of it in place of "Timing is good". You don't get
  "Timing is good" if any of the six elements is held, either. The rest of the wording, and the miss
  that's printed, are only tested.
- When your two latest sightings are both outliers, you get a warning in place of "Timing is good"
  or "No timing is given". Latest goes by time, and in a tie, by the later line. Which warning you
  get is only tested, as is that you get none for this otherwise.
- There's a warning of the tilt exactly when it's found to be over 5°. Working out the tilt,
  comparing it with 5° and putting that warning in the report are only tested.
- The report holds the new set's two lines, and these proofs speak of the numbers that the program
  reads back from them. Only the six elements, a fitted drag term and the checksums can differ from
  the starting lines. That the columns, units and checksum are the standard ones is only tested.
- An element or drag term that isn't fitted is printed as you gave it, and has that value in the new
  total. That the printed residuals and passes come from the new set is only tested.
- With `--no-negative-drag`, a fitted drag term is never negative, unless the starting set is given
  back. Once the fit has stopped the term at zero, it's written ` 00000-0`, with the same exception.
  That you get such a set whenever the term would be negative isn't proved: if the starting set
  comes down before a kept sighting and zero misses by over four, the run is refused.
- If a run without that option gives a set whose drag term is zero or more, or isn't fitted, the
  option gives the same set, outliers and totals. What it does to a run that would be refused is
  only tested.

## What's checked on every call

- A timestamp is accepted only if its milliseconds print back as the same text. From that, it's
  proved that each sighting's time prints as it was written on the line that the sighting names.
- A new element line is used only if it has 69 printable characters and can be read back.
- The new set must give a position for every kept sighting. If the starting set doesn't, the miss
  must also be within four. It's proved that a run is refused otherwise.

## What's only tested

`stet test --scripts` tries the following on fixed and simulated cases. The program hasn't been
tried on real sightings.

- SGP4 matches published positions for low, eccentric, half-day and geostationary orbits, to a
  centimeter. Sidereal time, look angles and the Sun match published examples.
- The fit finds the true orbit and the blunders in simulated sightings, and judges them again after
  each fit.
- It finds the orbit after a burn as well as from the right mean motion, keeps the nearest of
  several that fit, and takes under ten seconds for 1,000 sightings.
- A mistimed pass leaves the answer not clearly worse than the fit without it, also among 1,000
  sightings in under ten seconds. The fits are compared before they're rounded.
- An old epoch leaves the printed total within 1 of the best, and a flat geostationary orbit is
  fitted as well as by the true set.
- Each of the 127 choices for `--fit` finds the true set, and the rest is still fitted when the best
  eccentricity or inclination is zero. The drag term is found from zero or twice the true one, after
  a burn too, and is rounded and written as a TLE has it.
- A drag term that stopped at zero leaves the rest fitted as well as typing in a zero does. The
  outliers then go by the printed set, and the timing has the same doubt as with a free term.
- The timing is the size of the real errors in the next day's passes, with the drag term fitted or
  not. It grows with the scatter, and gives way to a warning above 30 s a day.
- The derivatives match finite differences. The passes match a second, simpler geometry, which
  checks their ends to the second, and the search for them ends when the satellite comes down.
- The files and the options are read as described above, with those defaults and exit codes.
- The command prints the report, with its rows, outlier marks and warnings. A test works its totals
  out again from the printed lines.
- A best fit that a TLE can't hold is refused. That's tried for one that loses a position when it's
  rounded, and for a drag term that's too large.

## Changing the program

[NOTES.md](NOTES.md) has the rules to keep. Start reading at src/refit.stet, which goes from a set
and sightings to a new set, and at src/orbit_search.stet, which lists the stages of the search. Each
.tests file in src/ is named for the module or the rule that it tries, and src/cases.tests says how
the fixed cases are kept.

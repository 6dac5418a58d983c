# Sighting Element Refitter

Refits a satellite's two-line element set (TLE) to your own timed sightings, by SGP4 and damped
least squares. It prints the new set, each sighting's residual, the sightings that it judged
outliers, and the next visible passes.

## Running it

    stet build
    tmp/main example/start.tle example/sightings.txt --latitude 52.2 --longitude 0.12 --height 20 \
      --accuracy 0.05 --from 2027-01-07T12:00:00Z --days 1

That prints [example/report.txt](example/report.txt). The first file holds one TLE, with or without
a name above it. The second has a line for each sighting, and `#` starts a comment:

    # time (UTC)              azimuth  elevation  accuracy (optional)
    2027-01-06T18:29:28.783Z  139.08   28.14
    2027-01-06T18:30:00.170Z  129.94   30.72      0.2

Write times exactly like that, with three decimals. Angles are in degrees, with azimuth from north
through east. Give the elevation without refraction, as a star's catalog position does. The
accuracy is one standard deviation on the sky, and should allow for your timing: a low satellite
moves up to a degree a second.

| Option | Meaning | Default |
|-|-|-|
| `--latitude`, `--longitude` | your site, in degrees north and east | required |
| `--height` | meters above the WGS 84 ellipsoid | 0 |
| `--accuracy` | of sightings that don't give their own | 0.1 |
| `--fit` | what to fit, as below | `elements` |
| `--no-negative-drag` | stop a fitted drag term at zero, as below | off |
| `--from`, `--days` | when to look for passes | now, 3 |
| `--min-elevation` | the lowest that counts as visible | 10 |

To fit all six elements it needs three sightings, but **use two or more passes**, best on different
parts of the orbit, such as an evening and a morning one. One pass seldom settles an orbit, and the
report warns you when the sightings don't. It also warns, and gives no timing, when the kept
sightings miss by more than four times their accuracy. That *miss* is the square root of the new
total weighted residual divided by the number of kept sightings.

**Two more warnings** change neither the fit nor the exit code, and neither catches everything.

- **If your two latest sightings are both outliers,** the orbit may have changed, and you get a
  warning in place of the timing. Check their times, or fit again without the earlier sightings. A
  burn before just one sighting may go unnoticed, and so may a small one that the fit takes up.
- **If the new orbit is tilted over 5° from the starting one,** check that the times are UTC, and
  check the date and the longitude. The tilt is the angle between the two planes. A small slip may
  go unnoticed, and a very stale set may really be tilted.

**A pass that's mistimed as a whole** can bend the orbit to suit it. For a low orbit, with
`--fit elements` and four or more passes of three or more sightings within a week, you get an answer
that isn't clearly worse than the fit without that pass. **Three passes can't settle which is
wrong.** Nor is a pass left out if it holds about half of your sightings or more.

**The epoch stays as given.** If it's old, the last digits of the elements are chosen together. For
an ordinary low orbit, an epoch up to 1,000 days old and nine sightings good to 0.002°, that leaves
the total within 1 of the best unrounded fit's. Finer or more sightings can lose more.

**For a geostationary orbit,** the Sun and the Moon can bring different planes at the epoch to much
the same place by your sightings. The fit tries many, if the inclination, node and perigee are all
fitted. If your sightings can't tell two apart, it keeps the one with the starting plane, or else
takes the lower total. So the set fits as well as the true one, but its inclination may still be off
by some hundredths of a degree, and by up to 0.15° more for each month since the epoch. The node of
so flat an orbit may be far off too. Sightings over more weeks help.

**To choose what's fitted,** give `--fit` any of `inclination`, `node`, `eccentricity`, `perigee`,
`anomaly`, `motion` and `drag`, with commas between. `elements` stands for the first six. The rest
is held at its value for the epoch, and printed as you gave it. It takes half as many sightings as
things are fitted, rounded up. If any of the six is held, no timing is given, as it would depend on
how good those are.

- **For one pass, use `--fit anomaly,node`.** That mends how early or late the satellite is, and how
  far to one side. All six elements from one pass usually predict worse than the old set.
- **Add `drag`, as in `--fit elements,drag`, for a low orbit that you've followed for a week or
  two,** above all if the first or last passes are called outliers without it. Three sightings on
  each of six passes within two weeks are enough, even if the drag term starts at zero or at twice
  the true one. Leave it out for a few passes or a high orbit, which say little about it.

**For a satellite that can't climb,** such as a dead rocket body, add `--no-negative-drag`. A few
passes often give a negative drag term by chance. The option uses zero in its place, and fits the
rest of what you chose to suit that. The term still counts as fitted, and the timing allows for the
same doubt in it. **Leave the option out for a satellite that's raising its orbit,** as zero can
miss that widely. If its starting set also comes down before a kept sighting, the option can turn a
result into a refusal, which blames the starting elements. A term that isn't fitted is left as it
is.

You never get a set that fits worse than the one you began with. So even with that option, **a
starting set with a negative term is given back if it beats zero,** and the report doesn't say why.
Start from the old set, and not from a refit with a negative term, or type a zero (` 00000-0`) in
its place and mend the checksum.

With `anomaly` fitted, the satellite may start anywhere along its orbit.

**After a burn,** the starting mean motion may be up to 0.1 revolutions a day too high or too low,
with the satellite anywhere along its orbit. For a low orbit, make at least three sightings on each
of three or more passes within a week, or four if `drag` is fitted too, and fit all six elements.
Fewer passes may fit several mean motions, as two that are weeks apart often do. Then you get the
one that's nearest the starting one, which may not be the true one. There's no warning, and the
stated timing doesn't allow for that, so passes may be minutes off. A mean motion counts as fitting
if its miss is at most 1, or its total is within 9 of the lowest. That 9 is scaled up if most
sightings are worse than they say. Any other fit is *clearly worse*.

**The fit may still stick where SGP4 jumps,** or be rounded to the wrong side of a jump, despite
what's promised here. The jumps are:

- at an eccentricity of 0.5, for a half-day orbit.
- at an eccentricity of 0.0001 or a perigee near 220 km, under heavy drag. Months of ordinary drag
  since the epoch count as that, and then an eccentricity of up to about 0.0002 can stick.
- at an inclination of 3° or about 11.5°, or a node of 0°, for a high orbit (225 minutes or more).

It can also miss when drag changes the mean motion by a quarter of a revolution a day or so between
the epoch and the sightings. You then get a poorer fit than the true set, which doesn't always miss
by enough for a warning. If there is one, it blames the sightings.

**Passes may be listed after the satellite has come down,** if that was before `--from`. The search
only notices when the orbit next meets the ground.

The exit code is 1 for files that are invalid or can't be fitted, 2 for a wrong option or an
unreadable file, and 3 if the output was lost.

## What's proved

Apart from the wrapping itself, these speak of runs that finish. Nothing is proved about panics or
running time. Nor is it proved that the fit finds the best orbit, or marks the right outliers.

Here n is the number of sightings, and m is half the number of things fitted, rounded up.

- Each residual's azimuth error is in whole milli-degrees, from -180° up to but not including +180°.
  It differs only by whole turns from the raw difference, rounded to the nearest milli-degree.
- Every millisecond of the years 0 to 9999, written as above, is read as that millisecond.
- Each line that isn't blank or a comment gives exactly one sighting, in order, or else the file is
  refused. Splitting a line into fields and reading its angles are only tested.
- A step is accepted exactly when it leads to an ellipse with a lower total weighted residual, and
  nothing else changes a fit's elements. A rejected step increases the damping and leaves the
  elements untouched. A fit runs out of steps only after 500. A run makes several fits, with
  different starts and weights, and this holds within each.
- Throughout a fit, the eccentricity is at least zero and below one, and the mean motion is
  positive.
- A total is the sum of each residual's squared angle on the sky times its weight, or is infinite if
  a residual is missing. Working out those angles from the wrapped errors is only tested.
- The totals count exactly the sightings that aren't marked as outliers, each weighted by one over
  the square of its own accuracy. At most (n - m) / 2 are marked, however widely they miss, so more
  than half, and at least m, are kept.
- The new set, as rounded to a TLE's digits, has a lower total over the kept sightings than the
  starting set, or else the starting set is given back.
- Sightings are refused as too few exactly when there are fewer than m.
- A run isn't refused for lack of a position if the starting set gives one for every sighting. It's
  always refused if that set gives none for more than (n - m) / 2, unless a low orbit was seen on
  enough passes to show a burn. Counting those passes, and the cases between, are only tested.
  Nothing is proved about when a fit is refused as one that a TLE can't hold.
- When the miss is over four, you get the warning of it in place of "Timing is good". You don't get
  "Timing is good" if any of the six elements is held, either. The rest of the wording, and the miss
  that's printed, are only tested.
- When your two latest sightings are both outliers, you get a warning in place of "Timing is good"
  or "No timing is given". Latest goes by time, and in a tie, by the later line. Which warning you
  get is only tested, as is that you get none for this otherwise.
- There's a warning of the tilt exactly when it's found to be over 5°. Working out the tilt,
  comparing it with 5° and putting that warning in the report are only tested.
- The report holds the new set's two lines, and these proofs speak of the numbers that the program
  reads back from them. Only the six elements, a fitted drag term and the checksums can differ from
  the starting lines. That the columns, units and checksum are the standard ones is only tested.
- An element or drag term that isn't fitted is printed as you gave it, and has that value in the new
  total. That the printed residuals and passes come from the new set is only tested.
- With `--no-negative-drag`, a fitted drag term is never negative, unless the starting set is given
  back. Once the fit has stopped the term at zero, it's written ` 00000-0`, with the same exception.
  That you get such a set whenever the term would be negative isn't proved: if the starting set
  comes down before a kept sighting and zero misses by over four, the run is refused.
- If a run without that option gives a set whose drag term is zero or more, or isn't fitted, the
  option gives the same set, outliers and totals. What it does to a run that would be refused is
  only tested.

## What's checked on every call

- A timestamp is accepted only if its milliseconds print back as the same text. From that, it's
  proved that each sighting's time prints as it was written on the line that the sighting names.
- A new element line is used only if it has 69 printable characters and can be read back.
- The new set must give a position for every kept sighting. If the starting set doesn't, the miss
  must also be within four. It's proved that a run is refused otherwise.

## What's only tested

- SGP4, against published positions for low, eccentric, half-day and geostationary orbits, to a
  centimeter. Sidereal time, look angles and the Sun, against published examples.
- That the fit finds the true orbit and the blunders in simulated sightings, and judges them again
  after each fit. It hasn't been tried on real sightings.
- That it finds the orbit after a burn as well as from the right mean motion, keeps the nearest of
  several that fit, and takes under ten seconds for 1,000 sightings.
- That a mistimed pass leaves the answer not clearly worse than the fit without it, also among 1,000
  sightings in under ten seconds. The fits are compared before they're rounded.
- That an old epoch leaves the printed total within 1 of the best, and that a flat geostationary
  orbit is fitted as well as by the true set.
- That each of the 127 choices finds the true set, and that the rest is still fitted when the best
  eccentricity or inclination is zero. That the drag term is found from zero or twice the true one,
  after a burn too, and how it's rounded and written.
- That a drag term that stopped at zero leaves the rest fitted as well as typing in a zero does,
  that the outliers go by the printed set, and that the timing has the same doubt as with a free
  term.
- That the timing uncertainty is the size of the real errors in the next day's passes, with the drag
  term fitted or not, grows with the scatter, and gives way to a warning above 30 s a day.
- The derivatives, against finite differences, and the passes, against a second, simpler geometry
  that checks their ends to the second. That the search for them ends when the satellite comes down.
- Reading the files and the options, the options' defaults, and the exit codes.
- That the command prints the report, and the rest of what's in it: its rows, outlier marks and
  warnings, and its totals, which a test works out again from the printed lines.

The refusal of a best fit that a TLE can't hold is tested for one that loses a position when it's
rounded, and for a drag term that's too large.

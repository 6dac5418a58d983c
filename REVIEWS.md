# Reviews

The owner has answered both reviews below. Bugs 1, 3 and 4 are fixed, and questions 1 and 2 have
their warnings. Bugs 2 and 5 are accepted, and questions 3 to 7 stay as they were. README.md gives
each.

## 2027-01-07, at cc92954

I read all but the deep-space terms of SGP4, and ran the built program on some 18,000 simulated
cases: low, sinking, flat, transfer, half-day and one-day orbits, with burns, drag, a term stopped at
zero, filmed passes among glimpsed ones, and wrong times, dates and sites. The sightings came from
the program's own SGP4, so this doesn't check that. I also tried odd options, and files that were
empty, doubled, reversed, cut short or had other line ends.

Nothing panicked, and the slowest run took 13 s. I found two bugs, both rare.

### Bug 1: a pass timed a minute late is kept, and a good pass is thrown out
With `--latitude -7 --longitude 127`. The last three times are a minute late, and the rest are good.

    1 99001U 85999B   27001.50000000  .00000000  00000-0  34590-4 0  9999
    2 99001  63.0421 210.2718 0020983 278.9396 156.8375 14.44472381 12347

    2027-01-04T10:15:01.257Z 334.200 22.447
    2027-01-04T10:18:46.257Z 175.852 75.891
    2027-01-04T10:22:31.257Z 157.978 16.086
    2027-01-04T20:57:21.257Z 169.640 15.741
    2027-01-04T20:58:06.257Z 162.515 19.911
    2027-01-04T20:58:51.257Z 153.091 24.202
    2027-01-08T19:40:01.257Z 154.968 15.117
    2027-01-08T19:42:41.257Z 116.274 22.220
    2027-01-08T19:45:21.257Z 77.194 15.424
    2027-01-09T20:37:11.257Z 220.867 15.784
    2027-01-09T20:41:11.257Z 293.453 51.762
    2027-01-09T20:45:11.257Z 5.399 15.548

**The right answer** has lines 10 to 12 as outliers, and a total of 6.76. The program gets that
total from the first nine lines alone, and from the set that they give, it marks lines 10 to 12. By
the rule in NOTES.md for comparing fits, that one wins: it has as many outliers, a tenth of the
total, and a mean motion that's nearer the starting one.

**The program** marks the good lines 7 to 9, with a total of 70.62 and no warning. It says "Timing
is good to about 1.21 s", and the next day's passes are up to 57 s off. With one of four to six
passes a minute late, it kept that pass and gave a timing in 5 of 1,948 cases, all of four passes.

### Bug 2: a good set is missed by one in its last digit, and the sightings are blamed
With `--latitude 43 --longitude -67`. All the sightings are good, and the perigee is at 220 km.

    1 99001U 85999B   27001.50000000  .00000000  00000-0  10000-3 0  9998
    2 99001  53.0098 293.0423 0003609 339.8697  14.1377 16.18886311 12348

    2027-01-02T19:20:00.000Z 209.108 15.154
    2027-01-02T19:21:25.000Z 141.604 41.611
    2027-01-02T19:22:50.000Z 71.800 15.593
    2027-01-03T01:31:30.000Z 312.287 16.513
    2027-01-03T01:33:00.000Z 51.251 68.953
    2027-01-03T01:34:30.000Z 118.651 15.147
    2027-01-05T18:25:00.000Z 233.336 17.220
    2027-01-05T18:26:25.000Z 50.622 85.317
    2027-01-05T18:27:50.000Z 53.721 16.207

**The right answer** has a total of 7.47 or less. That's the total of the very set that's printed,
if its eccentricity is changed from 0004446 to 0004445. The true set's is higher.

**The program** gives a total of 24183.35, and says that the sightings "miss by 51.8 times their
accuracy" and should be checked. README.md allows a fit to stick at this height, so the owner may
accept this too. I count it because the set is within rounding of one that fits. It happened in 15
of 298 cases with a perigee within about a kilometer of 220 km. At a half-day orbit's eccentricity
of 0.5, the last digit cost 3 to 180 times the total in 6 of 956 cases, once with no warning.

### For the owner to decide
The first four can give "Timing is good" with no warning, for passes that are minutes off.

1. **A burn among the sightings.** With four passes before it and two after, the last two are marked
   as outliers, and the old orbit is printed. In 103 of 130 cases the error was over eight times the
   stated timing, such as 572 s for 0.93 s. Should it warn when the latest passes are all outliers?
2. **A wrong site or date is taken up by the orbit.** The example with `--longitude 12` for 0.12
   moves the node by 12°, and is "good to about 0.77 s". It says the same with 2026 for every year.
   One wrong date in a single pass counts as a second pass, and gave 6.42 s for an error of 904 s.
   Should it warn when the new orbit is far from the old one?
3. **Two passes weeks apart, after a burn** (in README.md). In 15 of 130 cases the error was over
   eight times the timing, such as 285 s for 1.05 s. An earlier ticket chose to have no warning.
4. **`--no-negative-drag` can turn a result into a refusal** (in NOTES.md). A climbing satellite
   whose starting set comes down was fitted well without the option. With it, the run exits with 1,
   blaming the starting elements and not the option. The ticket asks for "the usual warning".
5. **That option can print a negative drag term** (the open question in NOTES.md). A starting set
   with `-10000-2` was given back, and nothing in the report says why.
6. **Passes are listed after a fall that came before `--from`** (in NOTES.md). A transfer orbit that
   met the ground at 14:39 had a pass at 22:51 in a search from 20:00, which noticed at 01:19.

## 2027-01-07, at 8273650

This looked where the review above didn't. I read all the code, with the deep-space terms, and made
sightings from a separate SGP4, written from memory in the published report's form.

- **Positions** agreed to 0.00004° for 2,681 sets of every kind, up to 400 days from epochs of 1957
  to 2056. That leaves out an inclination of exactly 180°, where the two differ for some high orbits.
- **Passes** agreed for 200 days at sites from pole to pole: the same 212, with ends within 4 s.
- **Fits:** some 16,000 cases, with epochs up to eight years old, burns long after the epoch, a
  camera's accuracy, mixed accuracies, lone sightings, mistyped lines, random `--fit` lists, and
  orbits at SGP4's other jumps. I also tried 100,000 sightings (2 s), the printed set as a new start,
  and more odd files and options.

Nothing panicked, and the slowest fit took 15 s. No error in the next day's timing was much over six
times the stated one. I found three bugs. In each, the sightings are all good and a set fits them,
but the program prints a far worse one and says to check the sightings. The three examples take
`--accuracy 0.002`, as for a camera. Their predictions are off by about a second at most.

### Bug 3: with an old epoch, the printed set is far from the best that its digits allow
With `--latitude 41 --longitude -121`. The epoch is a year before the sightings.

    1 99001U 85999B   26001.50000000  .00000000  00000-0  10652-3 0  9990
    2 99001  50.1271 119.9645 0025680 152.8375 191.3199 13.58117492 12348

    2027-01-03T14:34:20.000Z 185.1949 15.0280
    2027-01-03T14:39:00.000Z 132.5667 32.0979
    2027-01-03T14:43:40.000Z 78.3082 15.7496
    2027-01-04T13:33:00.000Z 143.7599 15.2807
    2027-01-04T13:34:50.000Z 125.2270 16.9828
    2027-01-04T13:36:40.000Z 106.6373 15.4376
    2027-01-05T14:15:40.000Z 195.4171 16.5575
    2027-01-05T14:20:40.000Z 132.4785 40.7374
    2027-01-05T14:25:40.000Z 72.0691 15.8487

**The right answer** has a total of 21.04 or less, and no warning of a miss. The program finds that
set itself, if it's run on its own answer with `--fit node,perigee,anomaly,motion`:

    2 99001  50.1365 120.0045 0024465 151.5924 190.8240 13.58152696 12341

**The program** gives a total of 278.53, with every azimuth residual positive. It says that the
sightings "miss by 5.6 times their accuracy, so don't rely on the new elements". Running it again on
that answer gives 278.25. This isn't rare, and SGP4 has no jump here. Old sets are what SPEC.md is
for, and as the epoch stays as given, a watcher who keeps refitting their own set will come to this.
For ordinary low orbits:

| Epoch's age | Accuracy | Cases | Over twice that second run's total | Wrongly warned of a miss |
|-|-|-|-|-|
| 100 days | 0.002 | 63 | 15 | 0 |
| 1 year | 0.002 | 61 | 40 | 12 |
| 1 year | 0.01 | 73 | 8 | 0 |
| 1,000 days | 0.002 | 61 | 48 | 43 |
| 1,000 days | 0.01 | 61 | 31 | 1 |

I didn't see it at 30 days, or at an accuracy of 0.05 up to 1,000 days.

### Bug 4: a geostationary orbit's right inclination is replaced by a wrong one
With `--latitude 12 --longitude -85`. The starting inclination and node are all but the true ones.

    1 99001U 85999B   27001.50000000  .00000000  00000-0  00000-0 0  9994
    2 99001   0.0039 251.8475 0003764  81.9371 223.5770  1.00262929 12341

    2027-02-12T00:20:00.000Z 178.8033 75.9353
    2027-02-12T03:20:00.000Z 178.8948 75.8334
    2027-02-12T06:20:00.000Z 179.1159 75.7713
    2027-02-18T00:20:00.000Z 180.7954 75.9240
    2027-02-18T03:20:00.000Z 180.9104 75.8062
    2027-02-18T06:20:00.000Z 181.0727 75.7453
    2027-02-24T06:25:00.000Z 183.2848 75.7180
    2027-02-24T08:55:00.000Z 183.4506 75.7372
    2027-02-24T11:25:00.000Z 183.5573 75.8213

**The right answer** has a total of about 19.33, which the program gives for this set:

    2 99001   0.0028 252.5232 0003781  80.5295 225.1497  1.00262833 12345

**The program** prints an inclination of 0.2722° and a total of 821.06, and blames the sightings for
a miss of 9.6. It happened in 2 of 398 cases with an inclination under 0.03°. In a few others, it
stopped at up to five times the true set's total, with no warning.

### Bug 5: a high orbit sticks on the wrong side of an inclination of 3°
With `--latitude 23 --longitude -51`. It's a transfer orbit, whose true inclination is 3.013°.

    1 99001U 85999B   27001.50000000  .00000000  00000-0  10000-3 0  9998
    2 99001   3.0847  55.6947 7069240  37.5672  48.8286  2.18670409 12340

    2027-02-16T04:24:00.000Z 124.0822 23.9176
    2027-02-16T04:31:00.000Z 114.8808 18.7073
    2027-02-16T04:38:00.000Z 109.9721 15.0133
    2027-02-21T05:08:00.000Z 145.3421 37.8080
    2027-02-21T07:14:00.000Z 107.5364 20.6654
    2027-02-21T09:20:00.000Z 114.9880 32.3369
    2027-02-23T22:20:00.000Z 228.6717 16.4277
    2027-02-23T22:24:00.000Z 209.0142 20.4064
    2027-02-23T22:28:00.000Z 173.2341 18.2408

**The right answer** has a total of about 12.88, which the program gives for this set:

    2 99001   3.0106  55.7820 7069350  38.8941  49.7437  2.18676291 12347

**The program** prints 2.9948°, a node that's 2.6° off and a total of 200.66, and blames the
sightings for a miss of 4.7. The fit was clearly poorer than the true set in 7 of 718 cases within
0.03° of 3°. It was so too, more mildly, in 2 of 710 with a node within 0.1° of zero, and once at an
inclination of 11.43°. README.md lets a fit stick where SGP4 jumps, but its list has none of these.

### For the owner to decide
7. **Should the epoch move to the sightings?** NOTES.md says that it stays as given. Bug 3 grows
   with its age, and a set that was fitted today looks stale to whoever it's passed on to.
8. **Should README.md's list of jumps just gain those of bug 5?** It would then be accepted, as the
   others are.

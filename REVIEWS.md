# Reviews

## 2027-01-07, at cc92954

I read all but the deep-space terms of SGP4, and ran the built program on some 18,000 simulated
cases: low, sinking, flat, transfer, half-day and one-day orbits, with burns, drag, a term stopped at
zero, filmed passes among glimpsed ones, and wrong times, dates and sites. The sightings came from
the program's own SGP4, so this doesn't check that. I also tried odd options, and files that were
empty, doubled, reversed, cut short or had other line ends.

Nothing panicked, and the slowest run took 13 s. I found two bugs, both rare.

### Bug 1: a pass timed a minute late is kept, and a good pass is thrown out
With `--latitude -7 --longitude 127`. The last three times are a minute late, and the rest are good.

    1 99001U 85999B   27001.50000000  .00000000  00000-0  34590-4 0  9999
    2 99001  63.0421 210.2718 0020983 278.9396 156.8375 14.44472381 12347

    2027-01-04T10:15:01.257Z 334.200 22.447
    2027-01-04T10:18:46.257Z 175.852 75.891
    2027-01-04T10:22:31.257Z 157.978 16.086
    2027-01-04T20:57:21.257Z 169.640 15.741
    2027-01-04T20:58:06.257Z 162.515 19.911
    2027-01-04T20:58:51.257Z 153.091 24.202
    2027-01-08T19:40:01.257Z 154.968 15.117
    2027-01-08T19:42:41.257Z 116.274 22.220
    2027-01-08T19:45:21.257Z 77.194 15.424
    2027-01-09T20:37:11.257Z 220.867 15.784
    2027-01-09T20:41:11.257Z 293.453 51.762
    2027-01-09T20:45:11.257Z 5.399 15.548

**The right answer** has lines 10 to 12 as outliers, and a total of 6.76. The program gets that
total from the first nine lines alone, and from the set that they give, it marks lines 10 to 12. By
the rule in NOTES.md for comparing fits, that one wins: it has as many outliers, a tenth of the
total, and a mean motion that's nearer the starting one.

**The program** marks the good lines 7 to 9, with a total of 70.62 and no warning. It says "Timing
is good to about 1.21 s", and the next day's passes are up to 57 s off. With one of four to six
passes a minute late, it kept that pass and gave a timing in 5 of 1,948 cases, all of four passes.

### Bug 2: a good set is missed by one in its last digit, and the sightings are blamed
With `--latitude 43 --longitude -67`. All the sightings are good, and the perigee is at 220 km.

    1 99001U 85999B   27001.50000000  .00000000  00000-0  10000-3 0  9998
    2 99001  53.0098 293.0423 0003609 339.8697  14.1377 16.18886311 12348

    2027-01-02T19:20:00.000Z 209.108 15.154
    2027-01-02T19:21:25.000Z 141.604 41.611
    2027-01-02T19:22:50.000Z 71.800 15.593
    2027-01-03T01:31:30.000Z 312.287 16.513
    2027-01-03T01:33:00.000Z 51.251 68.953
    2027-01-03T01:34:30.000Z 118.651 15.147
    2027-01-05T18:25:00.000Z 233.336 17.220
    2027-01-05T18:26:25.000Z 50.622 85.317
    2027-01-05T18:27:50.000Z 53.721 16.207

**The right answer** has a total of 7.47 or less. That's the total of the very set that's printed,
if its eccentricity is changed from 0004446 to 0004445. The true set's is higher.

**The program** gives a total of 24183.35, and says that the sightings "miss by 51.8 times their
accuracy" and should be checked. README.md allows a fit to stick at this height, so the owner may
accept this too. I count it because the set is within rounding of one that fits. It happened in 15
of 298 cases with a perigee within about a kilometer of 220 km. At a half-day orbit's eccentricity
of 0.5, the last digit cost 3 to 180 times the total in 6 of 956 cases, once with no warning.

### For the owner to decide
The first four can give "Timing is good" with no warning, for passes that are minutes off.

1. **A burn among the sightings.** With four passes before it and two after, the last two are marked
   as outliers, and the old orbit is printed. In 103 of 130 cases the error was over eight times the
   stated timing, such as 572 s for 0.93 s. Should it warn when the latest passes are all outliers?
2. **A wrong site or date is taken up by the orbit.** The example with `--longitude 12` for 0.12
   moves the node by 12°, and is "good to about 0.77 s". It says the same with 2026 for every year.
   One wrong date in a single pass counts as a second pass, and gave 6.42 s for an error of 904 s.
   Should it warn when the new orbit is far from the old one?
3. **Two passes weeks apart, after a burn** (in README.md). In 15 of 130 cases the error was over
   eight times the timing, such as 285 s for 1.05 s. An earlier ticket chose to have no warning.
4. **`--no-negative-drag` can turn a result into a refusal** (in NOTES.md). A climbing satellite
   whose starting set comes down was fitted well without the option. With it, the run exits with 1,
   blaming the starting elements and not the option. The ticket asks for "the usual warning".
5. **That option can print a negative drag term** (the open question in NOTES.md). A starting set
   with `-10000-2` was given back, and nothing in the report says why.
6. **Passes are listed after a fall that came before `--from`** (in NOTES.md). A transfer orbit that
   met the ground at 14:39 had a pass at 22:51 in a search from 20:00, which noticed at 01:19.

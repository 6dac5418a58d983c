New elements
1 99001U 85999B   27001.50000000  .00000000  00000-0  84000-4 0  9990
2 99001  51.6400 163.0000 0005000  10.0000 200.0000 15.50000000 12346

                                 start          new
inclination (deg)              51.6400      51.6400
ascending node (deg)          156.5000     163.0000
eccentricity                 0.0005000    0.0005000
argument of perigee (deg)      10.0000      10.0000
mean anomaly (deg)            200.0000     200.0000
mean motion (rev/day)      15.50000000  15.50000000
total weighted residual      420094.40         1.47

No timing is given, as it depends on what was held: inclination, eccentricity, perigee, anomaly, motion.
Warning: the new orbit is tilted 5.1 degrees from the starting one.
Check that the times are UTC, and check the date and the longitude.

Residuals (seen minus predicted, in degrees)
line  time                      azimuth  elevation  on the sky
   1  2027-01-05T06:40:38.805Z   -0.020     +0.020       0.027
   2  2027-01-05T06:42:33.203Z   -0.066     +0.045       0.068
   3  2027-01-05T06:43:48.355Z   +0.083     +0.060       0.097

Outliers: none

Visible passes above 10 degrees, from 2027-01-16T00:00:00Z to 2027-01-16T00:00:00Z
none

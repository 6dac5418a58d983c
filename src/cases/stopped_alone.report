New elements
1 99001U 85999B   27001.50000000  .00000000  00000-0  00000-0 0  9994
2 99001  51.6400 163.0000 0005000  10.0000 200.0000 15.50000000 12346

                                 start          new
inclination (deg)              51.6400      51.6400
ascending node (deg)          163.0000     163.0000
eccentricity                 0.0005000    0.0005000
argument of perigee (deg)      10.0000      10.0000
mean anomaly (deg)            200.0000     200.0000
mean motion (rev/day)      15.50000000  15.50000000
drag term                      40000-4      00000-0
total weighted residual         698.57         6.64

No timing is given, as it depends on what was held: inclination, node, eccentricity, perigee, anomaly, motion.

Residuals (seen minus predicted, in degrees)
line  time                      azimuth  elevation  on the sky
   1  2027-01-05T06:40:33.055Z   +0.008     +0.054       0.055
   2  2027-01-05T06:41:24.782Z   +0.231     +0.050       0.199
   3  2027-01-06T05:53:18.600Z   +0.143     -0.030       0.130
   4  2027-01-06T05:54:16.283Z   +0.040     +0.077       0.084

Outliers: none

Visible passes above 10 degrees, from 2027-01-16T00:00:00Z to 2027-01-16T00:00:00Z
none

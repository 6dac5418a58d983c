New elements
1 99001U 85999B   27001.50000000  .00000000  00000-0  11606-3 0  9991
2 99001  51.6400 163.0000 0005000  10.0000 200.0000 15.50000000 12346

                                 start          new
inclination (deg)              51.6400      51.6400
ascending node (deg)          163.0000     163.0000
eccentricity                 0.0005000    0.0005000
argument of perigee (deg)      10.0000      10.0000
mean anomaly (deg)            200.0000     200.0000
mean motion (rev/day)      15.50000000  15.50000000
drag term                      00000-0      11606-3
total weighted residual        5833.95         2.19

No timing is given, as it depends on what was held: inclination, node, eccentricity, perigee, anomaly, motion.

Residuals (seen minus predicted, in degrees)
line  time                      azimuth  elevation  on the sky
   1  2027-01-05T06:41:22.380Z   -0.010     -0.120       0.120
   2  2027-01-05T06:42:55.357Z   +0.040     +0.015       0.036
   3  2027-01-06T05:53:37.988Z   +0.014     -0.028       0.030
   4  2027-01-06T05:54:33.006Z   -0.078     -0.023       0.072

Outliers: none

Visible passes above 10 degrees, from 2027-01-16T00:00:00Z to 2027-01-16T00:00:00Z
none

New elements
1 99001U 85999B   27001.50000000  .00000000  00000-0  10000-2 0  9997
2 99001  51.6000 163.0000 0005000  10.0000 200.0000 16.24000000 12344

                                 start          new
inclination (deg)              51.6000      51.6000
ascending node (deg)          163.0000     163.0000
eccentricity                 0.0005000    0.0005000
argument of perigee (deg)      10.0000      10.0000
mean anomaly (deg)            200.0500     200.0000
mean motion (rev/day)      16.24000000  16.24000000
total weighted residual          47.12         0.43

No timing is given, as it depends on what was held: inclination, node, eccentricity, perigee, motion.

Residuals (seen minus predicted, in degrees)
line  time                      azimuth  elevation  on the sky
   1  2027-01-03T11:57:30.411Z   +0.044     +0.006       0.038
   2  2028-01-03T11:58:18.031Z        -          -           -  outlier
   3  2027-01-03T11:58:58.590Z   -0.059     +0.001       0.054

Outliers, left out of the fit: line 2

Visible passes above 10 degrees, from 2027-01-09T12:00:00Z to 2027-01-12T12:00:00Z
none
The search stopped at 2027-01-10T14:04:19Z, when the elements give no position. The satellite may have come down.

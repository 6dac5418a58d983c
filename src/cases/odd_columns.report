New elements
1 99001U 85999B   27001.50000000  .00000000  00000-0  20000-3 0  9999
2 99001 051.6400 163.0000 0005000 360.0000 200.1234 15.50000000 12344

                                 start          new
inclination (deg)              51.6400      51.6400
ascending node (deg)          163.0000     163.0000
eccentricity                 0.0005000    0.0005000
argument of perigee (deg)     360.0000     360.0000
mean anomaly (deg)            200.4000     200.1234
mean motion (rev/day)      15.50000000  15.50000000
total weighted residual         728.71         0.71

No timing is given, as it depends on what was held: inclination, node, eccentricity, perigee, motion.

Residuals (seen minus predicted, in degrees)
line  time                      azimuth  elevation  on the sky
   1  2027-01-03T06:44:49.409Z   +0.016     +0.075       0.077
   2  2027-01-03T06:45:50.727Z   +4.363     +0.782       4.086  outlier
   3  2027-01-03T06:46:01.476Z   -0.003     -0.035       0.035

Outliers, left out of the fit: line 2

Visible passes above 10 degrees, from 2027-01-16T00:00:00Z to 2027-01-16T00:00:00Z
none

New elements
1 99001U 85999B   27001.50000000  .00000000  00000-0  00000-0 0  9994
2 99001  51.6400 163.0000 0005000  10.0000 200.0000 15.50000000 12346

                                 start          new
inclination (deg)              51.6400      51.6400
ascending node (deg)          163.0000     163.0000
eccentricity                 0.0005000    0.0005000
argument of perigee (deg)      10.0000      10.0000
mean anomaly (deg)            200.0000     200.0000
mean motion (rev/day)      15.50000000  15.50000000
drag term                      00000-0      00000-0
total weighted residual         192.22       192.22

Warning: the kept sightings miss by 8.0 times their accuracy, so don't rely on the new elements.
Check the times, the angles, the site and the accuracy.

Residuals (seen minus predicted, in degrees)
line  time                      azimuth  elevation  on the sky
   1  2027-01-05T06:41:06.039Z   +0.816     -0.390       0.814
   2  2027-01-05T06:42:25.064Z   +1.178     +0.254       0.919
   3  2027-01-05T06:42:55.770Z   +0.680     +0.341       0.644

Outliers: none

Visible passes above 10 degrees, from 2027-01-16T00:00:00Z to 2027-01-16T00:00:00Z
none

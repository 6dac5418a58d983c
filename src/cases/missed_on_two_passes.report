New elements
1 99001U 85999B   27001.50000000  .00000000  00000-0  20000-4 0  9990
2 99001  71.3032 168.4437 0819121 311.3190 146.6291 12.52582151 12341

                                 start          new
inclination (deg)              71.3032      71.3032
ascending node (deg)          168.4437     168.4437
eccentricity                 0.0819121    0.0819121
argument of perigee (deg)     311.3190     311.3190
mean anomaly (deg)            146.6291     146.6291
mean motion (rev/day)      12.52582151  12.52582151
total weighted residual        1709.28      1709.28

Warning: the kept sightings miss by 20.7 times their accuracy, so don't rely on the new elements.
Check the times, the angles, the site and the accuracy.

Residuals (seen minus predicted, in degrees)
line  time                      azimuth  elevation  on the sky
   1  2027-01-03T03:56:24.111Z   +0.007     -0.419       0.419
   2  2027-01-03T03:58:00.991Z   -0.136     +0.676       0.687
   3  2027-01-04T04:50:48.704Z   +0.004     -0.058       0.058
   4  2027-01-04T04:57:36.253Z   +0.132     -0.144       0.183

Outliers: none

Visible passes above 10 degrees, from 2027-01-12T00:00:00Z to 2027-01-12T00:00:00Z
none

New elements
1 99001U 85999B   27001.50000000  .00000000  00000-0  20000-4 0  9990
2 99001  63.3786 220.4230 1113904 160.5362 252.1806 12.63838844 12340

                                 start          new
inclination (deg)              63.3786      63.3786
ascending node (deg)          220.4230     220.4230
eccentricity                 0.1113904    0.1113904
argument of perigee (deg)     160.5362     160.5362
mean anomaly (deg)            252.1806     252.1806
mean motion (rev/day)      12.63838844  12.63838844
total weighted residual         828.26       828.26

Warning: the kept sightings miss by 14.4 times their accuracy, so don't rely on the new elements.
Check the times, the angles, the site and the accuracy.

Residuals (seen minus predicted, in degrees)
line  time                      azimuth  elevation  on the sky
   1  2027-01-03T17:30:56.036Z   +0.186     -0.253       0.309
   2  2027-01-04T18:17:02.724Z   -0.298     +0.338       0.440
   3  2027-01-05T07:06:12.354Z   -0.085     +0.011       0.083
   4  2027-01-05T17:04:05.567Z   +0.226     -0.075       0.187

Outliers: none

Visible passes above 10 degrees, from 2027-01-12T00:00:00Z to 2027-01-12T00:00:00Z
none

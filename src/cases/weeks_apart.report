New elements
1 99001U 85999B   27001.50000000  .00000000  00000-0  20000-4 0  9990
2 99001  65.0000 345.3863 0430841 133.1558 251.4379 13.66524372 12340

                                 start          new
inclination (deg)              65.0000      65.0000
ascending node (deg)          345.3863     345.3863
eccentricity                 0.0430841    0.0430841
argument of perigee (deg)     133.1558     133.1558
mean anomaly (deg)            251.4379     251.4379
mean motion (rev/day)      13.66524372  13.66524372
total weighted residual           5.69         5.69

Timing is good to about 9.91 s for each day ahead, unless the drag changes.

Residuals (seen minus predicted, in degrees)
line  time                      azimuth  elevation  on the sky
   1  2027-01-03T16:47:14.403Z   -0.122     +0.097       0.152
   2  2027-01-03T16:47:18.337Z   +0.028     -0.061       0.067
   3  2027-01-03T16:47:27.789Z   +0.090     -0.033       0.091
   4  2027-01-21T18:51:58.434Z   +0.079     -0.075       0.106
   5  2027-01-21T18:52:22.504Z   -0.073     -0.003       0.069
   6  2027-01-21T18:52:44.690Z   +0.006     +0.070       0.071

Outliers: none

Visible passes above 10 degrees, from 2027-01-12T00:00:00Z to 2027-01-12T00:00:00Z
none

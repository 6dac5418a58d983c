New elements
1 99001U 85999B   27001.50000000  .00000000  00000-0  20000-4 0  9990
2 99001  65.0000  28.8577 0592524 300.2907 271.3894 13.93850144 12349

                                  start          new
inclination (deg)               65.0000      65.0000
ascending node (deg)            28.8577      28.8577
eccentricity                  0.0592524    0.0592524
argument of perigee (deg)      300.2907     300.2907
mean anomaly (deg)             289.3896     271.3894
mean motion (rev/day)       13.88850144  13.93850144
total weighted residual    242900857.51        15.46

Timing is good to about 0.20 s for each day ahead, unless the drag changes.

Residuals (seen minus predicted, in degrees)
line  time                      azimuth  elevation  on the sky
   1  2027-01-05T05:10:02.196Z   +0.013     -0.014       0.017
   2  2027-01-05T05:12:51.013Z   -0.010     +0.031       0.032
   3  2027-01-05T05:14:05.812Z   -0.004     -0.025       0.025
   4  2027-01-06T18:35:29.100Z   +0.021     -0.011       0.023
   5  2027-01-06T18:35:38.410Z   -0.006     +0.022       0.022
   6  2027-01-06T18:35:58.848Z   -0.015     -0.002       0.014
   7  2027-01-08T18:49:01.328Z   -0.015     -0.039       0.041
   8  2027-01-08T18:50:28.432Z   -0.016     +0.032       0.034
   9  2027-01-08T18:50:36.471Z   +0.018     -0.002       0.014

Outliers: none

Visible passes above 10 degrees, from 2027-01-12T00:00:00Z to 2027-01-12T00:00:00Z
none

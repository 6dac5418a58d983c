New elements
1 99001U 85999B   27001.50000000  .00000000  00000-0  84000-4 0  9990
2 99001  71.0271  48.2871 0016550 105.4892 254.6612 14.14822830 12344

                                 start          new
inclination (deg)              71.0271      71.0271
ascending node (deg)           48.3873      48.2871
eccentricity                 0.0016550    0.0016550
argument of perigee (deg)     105.4892     105.4892
mean anomaly (deg)            253.9120     254.6612
mean motion (rev/day)      14.14822830  14.14822830
total weighted residual       19390.27         2.67

No timing is given, as it depends on what was held: inclination, eccentricity, perigee, motion.

Residuals (seen minus predicted, in degrees)
line  time                      azimuth  elevation  on the sky
   1  2027-01-06T04:31:13.055Z   +0.043     +0.008       0.038
   2  2027-01-06T04:32:04.782Z   +0.030     -0.021       0.033
   3  2027-01-06T04:33:26.660Z   -0.033     +0.042       0.050
   4  2027-01-06T04:34:22.935Z   -0.017     +0.038       0.041

Outliers: none

Visible passes above 10 degrees, from 2027-01-16T00:00:00Z to 2027-01-16T00:00:00Z
none

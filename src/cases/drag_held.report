New elements
1 99001U 85999B   27001.50000000  .00000000  00000-0  84000-4 0  9990
2 99001  71.0271  48.2871 0016550 105.4892 254.6612 14.14822830 12344

                                 start          new
inclination (deg)              71.0271      71.0271
ascending node (deg)           48.2012      48.2871
eccentricity                 0.0016550    0.0016550
argument of perigee (deg)     105.4892     105.4892
mean anomaly (deg)            255.1120     254.6612
mean motion (rev/day)      14.14822830  14.14822830
total weighted residual        5675.33         3.41

No timing is given, as it depends on what was held: inclination, eccentricity, perigee, motion.

Residuals (seen minus predicted, in degrees)
line  time                      azimuth  elevation  on the sky
   1  2027-01-10T05:18:15.222Z   -0.048     +0.025       0.032
   2  2027-01-10T05:20:09.213Z   -0.032     -0.008       0.027
   3  2027-01-10T05:21:22.149Z   +0.084     +0.030       0.082

Outliers: none

Visible passes above 10 degrees, from 2027-01-16T00:00:00Z to 2027-01-16T00:00:00Z
none

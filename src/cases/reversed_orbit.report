New elements
1 99001U 85999B   27001.50000000  .00000000  00000-0  50000-4 0  9993
2 99001  89.5000  20.0000 0016550 105.4892 254.6612 14.14822830 12340

                                 start          new
inclination (deg)              89.5000      89.5000
ascending node (deg)          198.0000      20.0000
eccentricity                 0.0016550    0.0016550
argument of perigee (deg)     105.4892     105.4892
mean anomaly (deg)            254.6612     254.6612
mean motion (rev/day)      14.14822830  14.14822830
total weighted residual      101969.50         0.78

No timing is given, as it depends on what was held: inclination, eccentricity, perigee, anomaly, motion.
Warning: the new orbit is tilted 177.8 degrees from the starting one.
Check that the times are UTC, and check the date and the longitude.

Residuals (seen minus predicted, in degrees)
line  time                      azimuth  elevation  on the sky
   1  2027-01-01T17:19:11.644Z   +0.254     -0.270       0.359
   2  2027-01-01T17:21:22.129Z   +0.093     -0.094       0.127
   3  2027-01-01T17:23:04.363Z   -0.191     +0.132       0.224

Outliers: none

Visible passes above 10 degrees, from 2027-01-16T00:00:00Z to 2027-01-16T00:00:00Z
none

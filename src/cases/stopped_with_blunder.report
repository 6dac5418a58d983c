New elements
1 99001U 85999B   27001.50000000  .00000000  00000-0  00000-0 0  9994
2 99001  71.0271  48.2871 0016550 105.4892 254.6612 14.14822830 12344

                                 start          new
inclination (deg)              71.0271      71.0271
ascending node (deg)           48.2871      48.2871
eccentricity                 0.0016550    0.0016550
argument of perigee (deg)     105.4892     105.4892
mean anomaly (deg)            254.6612     254.6612
mean motion (rev/day)      14.14790000  14.14822830
drag term                      84000-4      00000-0
total weighted residual       13052.94         6.46

No timing is given, as it depends on what was held: inclination, node, eccentricity, perigee, anomaly.

Residuals (seen minus predicted, in degrees)
line  time                      azimuth  elevation  on the sky
   1  2027-01-03T05:14:17.364Z   +0.079     +0.047       0.084
   2  2027-01-03T05:15:12.889Z   -0.012     +0.046       0.047
   3  2027-01-06T06:18:57.407Z   +0.000     -0.054       0.054
   4  2027-01-06T06:19:38.463Z   +1.358     +1.543       1.949  outlier
   5  2027-01-10T05:20:25.399Z   -0.001     +0.039       0.039
   6  2027-01-10T05:21:02.628Z   +0.054     -0.010       0.049

Outliers, left out of the fit: line 4

Visible passes above 10 degrees, from 2027-01-16T00:00:00Z to 2027-01-16T00:00:00Z
none

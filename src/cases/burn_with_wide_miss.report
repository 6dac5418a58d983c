New elements
1 99001U 85999B   27001.50000000  .00000000  00000-0  84000-4 0  9990
2 99001  71.0271  48.2871 0016550 105.4892 254.6612 14.14822830 12344

                                 start          new
inclination (deg)              71.0271      71.0271
ascending node (deg)           48.2012      48.2871
eccentricity                 0.0016550    0.0016550
argument of perigee (deg)     105.4892     105.4892
mean anomaly (deg)            255.1120     254.6612
mean motion (rev/day)      14.14822830  14.14822830
total weighted residual        8991.80       179.10

Warning: the kept sightings miss by 6.7 times their accuracy, so don't rely on the new elements.
Check the times, the angles, the site and the accuracy.

Residuals (seen minus predicted, in degrees)
line  time                      azimuth  elevation  on the sky
   1  2027-01-10T05:18:25.924Z   +0.011     -0.367       0.367
   2  2027-01-10T05:19:43.116Z   -0.121     +0.348       0.359
   3  2027-01-10T05:20:40.855Z   +0.209     -0.207       0.276
   4  2027-01-11T05:04:24.444Z   -0.350     +0.251       0.329
   5  2027-01-11T05:06:43.330Z   +4.278    +10.038      10.660  outlier
   6  2027-01-11T05:07:42.695Z   +2.009     +6.741       6.992  outlier

Outliers, left out of the fit: lines 5, 6

Visible passes above 10 degrees, from 2027-01-16T00:00:00Z to 2027-01-16T00:00:00Z
none

New elements
1 99001U 85999B   27001.50000000  .00000000  00000-0  84000-4 0  9990
2 99001  71.0271  48.2871 0016550 105.4892 254.6612 14.14822830 12344

                                 start          new
inclination (deg)              71.0271      71.0271
ascending node (deg)           48.2012      48.2871
eccentricity                 0.0016550    0.0016550
argument of perigee (deg)     105.4892     105.4892
mean anomaly (deg)            255.1120     254.6612
mean motion (rev/day)      14.14822830  14.14822830
total weighted residual        8222.80         0.98

Warning: the latest sightings are outliers, so the orbit may have changed.
Check their times, or fit again without the earlier sightings.

Residuals (seen minus predicted, in degrees)
line  time                      azimuth  elevation  on the sky
   1  2027-01-11T05:06:20.992Z   +0.644     +1.614       1.711  outlier
   2  2027-01-11T05:05:29.870Z   +1.222     +2.227       2.427  outlier
   3  2027-01-11T05:04:45.453Z   +0.026     -0.027       0.033
   4  2027-01-10T05:21:24.884Z   +0.008     +0.018       0.019
   5  2027-01-10T05:19:48.066Z   +0.006     +0.003       0.006
   6  2027-01-10T05:18:05.595Z   -0.016     +0.031       0.031

Outliers, left out of the fit: lines 1, 2

Visible passes above 10 degrees, from 2027-01-16T00:00:00Z to 2027-01-16T00:00:00Z
none

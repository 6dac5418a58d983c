New elements
1 99001U 85999B   27001.50000000  .00000000  00000-0  84000-4 0  9990
2 99001  71.0271  48.6871 0016550 105.4892 254.5772 14.14822830 12344

                                 start          new
inclination (deg)              71.0271      71.0271
ascending node (deg)           48.6871      48.6871
eccentricity                 0.0016550    0.0016550
argument of perigee (deg)     105.4892     105.4892
mean anomaly (deg)            253.9120     254.5772
mean motion (rev/day)      14.14822830  14.14822830
total weighted residual       17208.83       737.97

Warning: the kept sightings miss by 13.6 times their accuracy, so don't rely on the new elements.
Check the times, the angles, the site and the accuracy.

Residuals (seen minus predicted, in degrees)
line  time                      azimuth  elevation  on the sky
   1  2027-01-06T04:32:16.963Z   -0.302     +0.606       0.655
   2  2027-01-06T04:32:43.987Z   +0.102     +0.655       0.661
   3  2027-01-06T04:33:53.289Z   +0.444     +0.586       0.702
   4  2027-01-06T04:34:24.455Z   +0.543     +0.500       0.698

Outliers: none

Visible passes above 10 degrees, from 2027-01-16T00:00:00Z to 2027-01-16T00:00:00Z
none

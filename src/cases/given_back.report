New elements
1 99001U 85999B   27001.50000000  .00000000  00000-0  84000-4 0  9990
2 99001  71.0271  48.2871 0016550 105.4892 254.6612 14.14822830 12344

                                 start          new
inclination (deg)              71.0271      71.0271
ascending node (deg)           48.2871      48.2871
eccentricity                 0.0016550    0.0016550
argument of perigee (deg)     105.4892     105.4892
mean anomaly (deg)            254.6612     254.6612
mean motion (rev/day)      14.14822830  14.14822830
total weighted residual           2.26         2.26

Warning: these sightings don't pin down the orbit, so the new elements may predict worse
than the old ones. Add sightings from another pass.

Residuals (seen minus predicted, in degrees)
line  time                      azimuth  elevation  on the sky
   1  2027-01-02T05:28:14.824Z   +0.054     +0.002       0.050
   2  2027-01-02T05:31:54.109Z   +0.051     +0.085       0.094
   3  2027-01-02T05:33:16.033Z   +0.044     -0.042       0.057
   4  2027-01-02T05:29:37.533Z   -0.053     -0.012       0.047
   5  2027-01-02T05:31:43.650Z   -0.042     -0.046       0.057
   6  2027-01-02T05:34:46.284Z   -0.052     +0.013       0.051

Outliers: none

Visible passes above 10 degrees, from 2027-01-16T00:00:00Z to 2027-01-16T00:00:00Z
none

New elements
1 99001U 85999B   27001.50000000  .00000000  00000-0  84000-4 0  9990
2 99001  71.0271  48.2871 0016550 105.4892 254.6612 14.14822830 12344

                                 start          new
inclination (deg)              71.0271      71.0271
ascending node (deg)           48.2512      48.2871
eccentricity                 0.0016550    0.0016550
argument of perigee (deg)     105.4892     105.4892
mean anomaly (deg)            254.7120     254.6612
mean motion (rev/day)      14.14822830  14.14822830
total weighted residual          17.40         2.73

No timing is given, as it depends on what was held: inclination, eccentricity, perigee, motion.

Residuals (seen minus predicted, in degrees)
line  time                       azimuth  elevation  on the sky
   1  2027-01-02T05:29:58.588Z    -0.081     -0.013       0.069
   2  2027-01-02T05:31:23.114Z    +0.032     +0.025       0.035
   3  2027-01-02T05:33:55.470Z    -0.016     +0.071       0.073
   4  2027-01-02T05:28:58.400Z    +0.141     -0.014       0.127
   5  2027-01-02T05:28:10.978Z  -170.054     -0.034     158.105  outlier

Outliers, left out of the fit: line 5

Visible passes above 10 degrees, from 2027-01-02T07:11:40Z to 2027-01-03T07:11:40Z
pass            time                  azimuth  elevation
   1  appears   2027-01-02T07:11:40Z    315.6       18.6
      highest   2027-01-02T07:15:32Z    248.4       49.0
      vanishes  2027-01-02T07:20:53Z    175.4       10.1
   2  appears   2027-01-03T03:31:38Z     31.2       14.1
      highest   2027-01-03T03:31:38Z     31.2       14.1
      vanishes  2027-01-03T03:33:48Z     54.0       10.0
   3  appears   2027-01-03T05:13:29Z    352.2       21.5
      highest   2027-01-03T05:16:34Z     46.4       37.6
      vanishes  2027-01-03T05:21:45Z    114.0       10.0
   4  appears   2027-01-03T06:55:26Z    321.8       10.1
      highest   2027-01-03T07:00:50Z    247.8       51.0
      vanishes  2027-01-03T07:06:13Z    173.8       10.0

New elements
1 99001U 85999B   27001.50000000  .00000000  00000-0 -11606-2 0  9991
2 99001  71.0271  48.2871 0016550 105.4892 254.6612 14.14822830 12344

                                 start          new
inclination (deg)              71.0271      71.0271
ascending node (deg)           48.2871      48.2871
eccentricity                 0.0016550    0.0016550
argument of perigee (deg)     105.4892     105.4892
mean anomaly (deg)            254.6612     254.6612
mean motion (rev/day)      14.14822830  14.14822830
drag term                     -10000-2     -11606-2
total weighted residual          21.29         1.93

No timing is given, as it depends on what was held: inclination, node, eccentricity, perigee, anomaly, motion.

Residuals (seen minus predicted, in degrees)
line  time                      azimuth  elevation  on the sky
   1  2027-01-10T03:36:02.969Z   +0.015     +0.026       0.030
   2  2027-01-10T03:36:38.094Z   -0.006     +0.062       0.062
   3  2027-01-10T03:37:04.334Z   +0.103     +0.069       0.120

Outliers: none

Visible passes above 50 degrees, from 2027-01-17T00:00:00Z to 2027-01-24T00:00:00Z
pass            time                  azimuth  elevation
   1  appears   2027-01-17T18:31:08Z    174.6       50.1
      highest   2027-01-17T18:32:28Z    115.1       67.4
      vanishes  2027-01-17T18:33:47Z     56.7       50.2
   2  appears   2027-01-18T18:16:34Z    169.9       50.2
      highest   2027-01-18T18:17:50Z    114.8       65.0
      vanishes  2027-01-18T18:19:06Z     60.2       50.0
   3  appears   2027-01-19T18:02:01Z    164.9       50.2
      highest   2027-01-19T18:03:12Z    114.9       62.6
      vanishes  2027-01-19T18:04:24Z     64.2       50.1
   4  appears   2027-01-20T17:47:29Z    159.7       50.2
      highest   2027-01-20T17:48:35Z    114.2       60.3
      vanishes  2027-01-20T17:49:41Z     68.7       50.2
   5  appears   2027-01-21T17:32:58Z    154.1       50.1
      highest   2027-01-21T17:33:58Z    113.8       58.0
      vanishes  2027-01-21T17:34:59Z     72.9       50.0
   6  appears   2027-01-22T17:18:29Z    147.8       50.1
      highest   2027-01-22T17:19:22Z    112.9       55.9
      vanishes  2027-01-22T17:20:15Z     78.2       50.0

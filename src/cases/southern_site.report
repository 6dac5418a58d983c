New elements
EXAMPLE R/B
1 99001U 85999B   27001.50000000  .00000000  00000-0  84000-4 0  9990
2 99001  71.0271  48.2871 0016550 105.4892 254.6612 14.14822830 12344

                                 start          new
inclination (deg)              71.0271      71.0271
ascending node (deg)           48.2512      48.2871
eccentricity                 0.0016550    0.0016550
argument of perigee (deg)     105.4892     105.4892
mean anomaly (deg)            254.7120     254.6612
mean motion (rev/day)      14.14822830  14.14822830
total weighted residual          53.23         4.65

No timing is given, as it depends on what was held: inclination, eccentricity, perigee, motion.

Residuals (seen minus predicted, in degrees)
line  time                      azimuth  elevation  on the sky
   1  2027-01-02T01:23:53.948Z   +0.036     +0.024       0.042
   2  2027-01-02T01:25:23.552Z   -0.061     -0.042       0.071
   3  2027-01-02T01:26:51.225Z   +0.009     +0.020       0.022
   4  2027-01-03T01:09:26.568Z   +0.002     +0.037       0.037
   5  2027-01-03T01:10:15.224Z   -0.034     +0.455       0.456
   6  2027-01-03T01:12:31.065Z   +0.007     -0.028       0.029

Outliers: none

Visible passes above 22.5 degrees, from 2027-01-04T12:00:00Z to 2027-01-07T12:00:00Z
pass            time                  azimuth  elevation
   1  appears   2027-01-05T00:40:59Z    272.9       22.5
      highest   2027-01-05T00:41:29Z    280.6       22.8
      vanishes  2027-01-05T00:41:59Z    288.3       22.5
   2  appears   2027-01-06T00:25:39Z    263.2       22.5
      highest   2027-01-06T00:26:48Z    281.0       24.0
      vanishes  2027-01-06T00:27:56Z    298.7       22.5

New elements
EXAMPLE R/B
1 99001U 85999B   26355.50000000  .00000210  00000-0  84000-4 0  9994
2 99001  71.0271  48.2871 0016550 105.4892 254.6612 14.14822830 12344

                                 start          new
inclination (deg)              70.9948      71.0271
ascending node (deg)           48.3873      48.2871
eccentricity                 0.0018400    0.0016550
argument of perigee (deg)     112.4000     105.4892
mean anomaly (deg)            248.4430     254.6612
mean motion (rev/day)      14.14735111  14.14822830
total weighted residual      806662.61        12.71

Timing is good to about 0.39 s for each day ahead, unless the drag changes.

Residuals (seen minus predicted, in degrees)
line  time                      azimuth  elevation  on the sky
   3  2027-01-03T06:01:39.673Z   -0.038     -0.022       0.039
   4  2027-01-03T06:02:30.060Z   +0.043     -0.018       0.041
   5  2027-01-03T06:04:10.834Z   +0.014     +0.002       0.013
   6  2027-01-04T04:05:54.346Z   +0.022     -0.003       0.019
   7  2027-01-04T04:06:56.257Z   +0.015     +0.003       0.015
   8  2027-01-05T05:34:16.740Z   +0.056     -0.002       0.050
   9  2027-01-05T05:34:39.877Z   +0.570     +0.348       0.624  outlier
  10  2027-01-05T05:35:17.151Z   -0.125     +0.065       0.134
  11  2027-01-06T18:28:26.009Z   -0.061     +0.002       0.057
  12  2027-01-06T18:29:28.783Z   +0.067     +0.022       0.063
  13  2027-01-06T18:30:00.170Z   -0.039     -0.050       0.060

Outliers, left out of the fit: line 9

Visible passes above 10 degrees, from 2027-01-07T12:00:00Z to 2027-01-08T12:00:00Z
pass            time                  azimuth  elevation
   1  appears   2027-01-07T18:11:31Z    167.6       10.0
      highest   2027-01-07T18:16:25Z    106.3       32.2
      vanishes  2027-01-07T18:16:40Z    101.0       32.1
   2  appears   2027-01-07T19:54:46Z    229.5       10.0
      highest   2027-01-07T19:58:34Z    255.2       39.9
      vanishes  2027-01-07T19:58:34Z    255.2       39.9

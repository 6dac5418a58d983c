New elements
1 99001U 85999B   27001.50000000  .00000000  00000-0  20000-4 0  9990
2 99001  82.5000 205.4846 0681477  92.6740 139.1605 13.39558757 12344

                                  start          new
inclination (deg)               82.5000      82.5000
ascending node (deg)           205.4846     205.4846
eccentricity                  0.0681477    0.0681477
argument of perigee (deg)       92.6740      92.6740
mean anomaly (deg)             106.7605     139.1605
mean motion (rev/day)       13.48558757  13.39558757
total weighted residual    578276854.96        23.99

Timing is good to about 0.05 s for each day ahead, unless the drag changes.

Residuals (seen minus predicted, in degrees)
line  time                      azimuth  elevation  on the sky
   1  2027-01-03T06:06:34.789Z   +0.002     +0.000       0.002
   2  2027-01-03T06:09:15.453Z   -0.013     +0.021       0.024
   3  2027-01-03T06:10:42.472Z   -0.003     -0.006       0.007
   4  2027-01-03T17:12:02.751Z   +0.003     -0.025       0.025
   5  2027-01-03T17:12:25.105Z   -0.013     +0.029       0.031
   6  2027-01-03T17:16:59.454Z   -0.035     +0.011       0.035
   7  2027-01-04T18:17:10.907Z   -0.028     +0.014       0.029
   8  2027-01-04T18:22:10.162Z   +1.515     +1.822       2.224  outlier
   9  2027-01-04T18:23:57.150Z   -0.007     +0.001       0.007
  10  2027-01-08T17:18:05.295Z   +0.029     -0.008       0.023
  11  2027-01-08T17:20:51.119Z   -0.029     +0.001       0.015
  12  2027-01-08T17:23:04.208Z   +0.028     +0.005       0.026
  13  2027-01-09T05:31:09.867Z   -0.010     -0.031       0.032
  14  2027-01-09T05:31:37.917Z   +0.023     +0.019       0.029
  15  2027-01-09T05:33:18.949Z   -0.001     -0.014       0.014
  16  2027-01-09T18:23:19.114Z   -0.020     +0.005       0.020
  17  2027-01-09T18:23:23.398Z   +0.015     -0.015       0.020
  18  2027-01-09T18:24:59.329Z   -0.027     -0.018       0.030

Outliers, left out of the fit: line 8

Visible passes above 10 degrees, from 2027-01-12T00:00:00Z to 2027-01-12T00:00:00Z
none

New elements
1 99001U 85999B   27001.50000000  .00000000  00000-0  00000-0 0  9994
2 99001   0.0003 303.2413 0000524  33.7760 220.3823  1.00270000 12347

                                  start         new
inclination (deg)                0.0104      0.0003
ascending node (deg)           302.5274    303.2413
eccentricity                  0.0010488   0.0000524
argument of perigee (deg)       39.7726     33.7760
mean anomaly (deg)             224.6000    220.3823
mean motion (rev/day)        1.00270000  1.00270000
total weighted residual    430825338.54       30.31

No timing is given, as it depends on what was held: motion.

Residuals (seen minus predicted, in degrees)
line  time                      azimuth  elevation  on the sky
   1  2027-01-01T16:46:43.609Z   +0.005     +0.001       0.002
   2  2027-01-01T18:52:43.609Z   +0.004     -0.002       0.002
   3  2027-01-01T19:58:43.609Z   -0.016     +0.000       0.004
   4  2027-01-01T20:28:43.609Z   -0.007     -0.003       0.003
   5  2027-01-01T22:28:43.609Z   +0.016     -0.001       0.004
   6  2027-01-01T22:46:43.609Z   +0.001     -0.001       0.001
   7  2027-01-02T02:22:43.609Z   +0.003     +0.002       0.002
   8  2027-01-02T02:46:43.609Z   -0.012     -0.001       0.003
   9  2027-01-02T04:22:43.609Z   -0.003     -0.001       0.001
  10  2027-01-02T09:34:43.609Z   -0.005     -0.001       0.001
  11  2027-01-02T10:16:43.609Z   -0.008     +0.000       0.002
  12  2027-01-02T11:28:43.609Z   +0.004     +0.010       0.010  outlier
  13  2027-01-04T08:14:56.309Z   +0.006     +0.001       0.002
  14  2027-01-04T10:08:56.309Z   +0.017     -0.002       0.005
  15  2027-01-04T11:20:56.309Z   -0.007     +0.003       0.003
  16  2027-01-05T20:48:42.883Z   +0.001     +0.001       0.001
  17  2027-01-05T22:48:42.883Z   +0.006     +0.002       0.002
  18  2027-01-05T23:24:42.883Z   +0.002     -0.003       0.003

Outliers, left out of the fit: line 12

Visible passes above 10 degrees, from 2027-01-16T00:00:00Z to 2027-01-16T00:00:00Z
none

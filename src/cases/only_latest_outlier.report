New elements
1 99001U 85999B   27001.50000000  .00000000  00000-0  50000-4 0  9993
2 99001  65.0312 240.2871 0912345 255.4892 254.6612 13.64822830 12344

                                 start          new
inclination (deg)              65.0200      65.0312
ascending node (deg)          240.3100     240.2871
eccentricity                 0.0911000    0.0912345
argument of perigee (deg)     255.6000     255.4892
mean anomaly (deg)            254.4000     254.6612
mean motion (rev/day)      13.64800000  13.64822830
total weighted residual       13293.87         4.20

Timing is good to about 0.48 s for each day ahead, unless the drag changes.

Residuals (seen minus predicted, in degrees)
line  time                      azimuth  elevation  on the sky
   1  2027-01-04T17:18:58.616Z   -0.697     +1.209       1.352  outlier
   2  2027-01-04T17:15:01.955Z   -0.006     -0.008       0.009
   3  2027-01-04T17:09:34.024Z   -0.012     +0.005       0.011
   4  2027-01-02T19:39:14.932Z   +0.005     -0.009       0.010
   5  2027-01-02T19:35:21.599Z   +0.005     +0.004       0.005
   6  2027-01-02T19:30:56.207Z   -0.007     +0.018       0.019
   7  2027-01-01T18:59:47.355Z   +0.004     +0.009       0.010
   8  2027-01-01T18:55:28.585Z   +0.054     +0.004       0.007
   9  2027-01-01T18:50:58.954Z   +0.019     -0.014       0.021
  10  2026-12-31T18:18:38.805Z   +0.024     +0.000       0.015
  11  2026-12-31T18:15:29.204Z   -0.006     +0.002       0.003
  12  2026-12-31T18:10:19.357Z   -0.012     +0.002       0.011
  13  2026-12-30T17:42:27.085Z   -0.001     -0.008       0.008
  14  2026-12-30T17:35:57.852Z   -2.766     -0.385       1.858  outlier
  15  2026-12-30T17:30:08.009Z   -0.623     -0.709       0.915  outlier

Outliers, left out of the fit: lines 1, 14, 15

Visible passes above 10 degrees, from 2027-01-16T00:00:00Z to 2027-01-16T00:00:00Z
none

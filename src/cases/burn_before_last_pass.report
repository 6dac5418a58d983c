New elements
1 99001U 85999B   27001.50000000  .00000000  00000-0  50000-4 0  9993
2 99001  65.0312 240.2871 0912345 255.4892 254.6612 13.64822830 12344

                                 start          new
inclination (deg)              65.0200      65.0312
ascending node (deg)          240.3100     240.2871
eccentricity                 0.0911000    0.0912345
argument of perigee (deg)     255.6000     255.4892
mean anomaly (deg)            254.4000     254.6612
mean motion (rev/day)      13.64800000  13.64822830
total weighted residual        5341.39         6.25

Warning: the latest sightings are outliers, so the orbit may have changed.
Check their times, or fit again without the earlier sightings.

Residuals (seen minus predicted, in degrees)
line  time                      azimuth  elevation  on the sky
   1  2026-12-30T17:29:55.120Z   -0.010     +0.003       0.010
   2  2026-12-30T17:37:23.787Z   +0.015     +0.014       0.017
   3  2026-12-30T17:42:42.533Z   +0.020     +0.015       0.024
   4  2026-12-31T18:10:26.430Z   +0.001     +0.003       0.003
   5  2026-12-31T18:14:19.898Z   -0.009     -0.013       0.014
   6  2026-12-31T18:20:38.041Z   -0.006     +0.007       0.008
   7  2027-01-01T18:50:16.759Z   +0.003     +0.006       0.006
   8  2027-01-01T18:52:59.620Z   +0.045     +0.000       0.026
   9  2027-01-01T18:57:19.156Z   -0.019     -0.014       0.017
  10  2027-01-02T19:29:11.722Z   -0.005     -0.011       0.012
  11  2027-01-02T19:35:16.570Z   +0.008     -0.007       0.009
  12  2027-01-02T19:38:10.213Z   -0.003     +0.003       0.004
  13  2027-01-03T18:18:57.528Z   +0.046     -5.223       5.223  outlier
  14  2027-01-03T18:24:09.230Z  +25.561    -12.685      15.102  outlier
  15  2027-01-03T18:27:55.594Z   +2.220    +10.671      10.757  outlier

Outliers, left out of the fit: lines 13, 14, 15

Visible passes above 10 degrees, from 2027-01-16T00:00:00Z to 2027-01-16T00:00:00Z
none

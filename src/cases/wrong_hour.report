New elements
1 99001U 85999B   27001.50000000  .00000000  00000-0  50000-4 0  9993
2 99001  65.0312 240.2871 0912345 255.4892 254.6612 13.64822830 12344

                                  start          new
inclination (deg)               65.0200      65.0312
ascending node (deg)           225.1500     240.2871
eccentricity                  0.0911000    0.0912345
argument of perigee (deg)      255.5800     255.4892
mean anomaly (deg)              99.1200     254.6612
mean motion (rev/day)       13.64800000  13.64822830
total weighted residual    577578177.35         4.23

Timing is good to about 0.44 s for each day ahead, unless the drag changes.
Warning: the new orbit is tilted 13.7 degrees from the starting one.
Check that the times are UTC, and check the date and the longitude.

Residuals (seen minus predicted, in degrees)
line  time                      azimuth  elevation  on the sky
   1  2026-12-30T17:31:48.588Z   -0.020     -0.005       0.018
   2  2026-12-30T17:38:00.811Z   +0.000     -0.005       0.005
   3  2026-12-30T17:40:57.526Z   +0.012     +0.004       0.011
   4  2026-12-31T18:09:37.170Z   +0.021     +0.005       0.020
   5  2026-12-31T18:16:28.446Z   -0.014     -0.006       0.008
   6  2026-12-31T18:21:07.035Z   +0.004     -0.004       0.005
   7  2027-01-01T18:48:23.932Z   -0.004     +0.019       0.020
   8  2027-01-01T18:55:10.519Z   +0.019     +0.003       0.004
   9  2027-01-01T18:58:42.148Z   +0.006     -0.001       0.004
  10  2027-01-02T19:27:41.204Z   -0.009     -0.014       0.017
  11  2027-01-02T19:32:56.251Z   +0.002     +0.002       0.002
  12  2027-01-02T19:36:53.249Z   +0.000     +0.005       0.005

Outliers: none

Visible passes above 10 degrees, from 2027-01-16T00:00:00Z to 2027-01-16T00:00:00Z
none

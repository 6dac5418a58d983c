New elements
1 99001U 85999B   27001.50000000  .00000000  00000-0  61234-3 0  9993
2 99001  65.0312  60.2871 0912345  75.4892 254.6612 13.64822830 12344

                                 start          new
inclination (deg)              65.0200      65.0312
ascending node (deg)           60.3100      60.2871
eccentricity                 0.0911000    0.0912345
argument of perigee (deg)      75.6000      75.4892
mean anomaly (deg)            254.4000     254.6612
mean motion (rev/day)      13.64800000  13.64822830
drag term                      35000-3      61234-3
total weighted residual     1001716.11        11.93

Timing is good to about 0.15 s for each day ahead, unless the drag changes.

Residuals (seen minus predicted, in degrees)
line  time                      azimuth  elevation  on the sky
   1  2026-12-26T07:09:46.841Z   -0.001     -0.017       0.017
   2  2026-12-26T07:10:27.786Z   +0.017     +0.000       0.015
   3  2026-12-26T07:12:09.230Z   -0.011     +0.008       0.013
   4  2026-12-29T07:17:03.653Z   +0.024     -0.013       0.024
   5  2026-12-29T07:19:01.288Z   +0.022     +0.013       0.018
   6  2026-12-29T07:19:22.827Z   -0.005     +0.002       0.004
   7  2026-12-31T06:45:31.508Z   -0.023     -0.004       0.021
   8  2026-12-31T06:46:03.558Z   -0.001     +0.012       0.012
   9  2026-12-31T06:48:54.171Z   +0.015     +0.012       0.017
  10  2027-01-03T06:53:07.281Z   +0.016     +0.015       0.021
  11  2027-01-03T06:55:52.708Z   +0.006     +0.001       0.005
  12  2027-01-03T06:57:22.459Z   -0.029     -0.007       0.028
  13  2027-01-05T06:22:40.058Z   -0.011     -0.014       0.016
  14  2027-01-05T06:24:59.805Z   -0.009     +0.007       0.010
  15  2027-01-05T06:25:42.327Z   +0.008     -0.018       0.019
  16  2027-01-08T06:29:28.483Z   +0.012     +0.004       0.012
  17  2027-01-08T06:30:33.664Z   +0.002     +0.004       0.004
  18  2027-01-08T06:31:46.454Z   -0.013     -0.001       0.012

Outliers: none

Visible passes above 10 degrees, from 2027-01-16T00:00:00Z to 2027-01-16T00:00:00Z
none

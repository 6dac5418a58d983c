New elements
1 99001U 85999B   27001.50000000  .00000000  00000-0  00000-0 0  9994
2 99001  65.0312 240.2871 0912345 255.4892 254.6612 13.64822830 12344

                                 start          new
inclination (deg)              65.0200      65.0312
ascending node (deg)          240.3100     240.2871
eccentricity                 0.0911000    0.0912345
argument of perigee (deg)     255.6000     255.4892
mean anomaly (deg)            254.4000     254.6612
mean motion (rev/day)      13.64800000  13.64822830
drag term                      50000-4      00000-0
total weighted residual        2472.64        15.45

Timing is good to about 0.33 s for each day ahead, unless the drag changes.

Residuals (seen minus predicted, in degrees)
line  time                      azimuth  elevation  on the sky
   1  2026-12-30T17:31:03.351Z   +0.012     +0.001       0.010
   2  2026-12-30T17:34:35.968Z   -0.020     -0.006       0.015
   3  2026-12-30T17:39:36.346Z   -0.005     -0.016       0.017
   4  2026-12-30T19:21:18.949Z   -0.002     +0.004       0.004
   5  2026-12-30T19:25:11.647Z   +0.003     -0.001       0.001
   6  2026-12-30T19:28:39.266Z   +0.020     +0.011       0.015
   7  2026-12-30T21:10:51.902Z   +0.005     +0.012       0.013
   8  2026-12-30T21:12:36.679Z   +0.019     -0.004       0.018
   9  2026-12-30T21:14:08.841Z   -0.009     +0.006       0.010
  10  2026-12-31T18:11:12.300Z   +0.013     +0.012       0.016
  11  2026-12-31T18:13:48.759Z   +0.018     -0.005       0.012
  12  2026-12-31T18:20:19.212Z   +0.014     -0.004       0.012
  13  2026-12-31T20:01:07.688Z   -0.012     -0.006       0.012
  14  2026-12-31T20:02:11.278Z   -0.018     +0.006       0.016
  15  2026-12-31T20:06:36.282Z   -0.025     -0.006       0.018
  16  2027-01-01T16:59:23.943Z   -0.010     -0.001       0.010
  17  2027-01-01T17:03:39.120Z   -0.025     +0.006       0.019
  18  2027-01-01T17:11:10.978Z   -0.015     +0.012       0.018

Outliers: none

Visible passes above 10 degrees, from 2027-01-16T00:00:00Z to 2027-01-16T00:00:00Z
none

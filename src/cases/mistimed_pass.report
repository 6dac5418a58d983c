New elements
1 99001U 85999B   27001.50000000  .00000000  00000-0  50000-4 0  9993
2 99001  71.0000 168.9201 0870960  81.5921   2.1073 12.58557058 12341

                                 start          new
inclination (deg)              70.9947      71.0000
ascending node (deg)          168.9729     168.9201
eccentricity                 0.0868500    0.0870960
argument of perigee (deg)      81.5921      81.5921
mean anomaly (deg)              1.4676       2.1073
mean motion (rev/day)      12.58551967  12.58557058
total weighted residual      447795.54         5.42

Timing is good to about 0.31 s for each day ahead, unless the drag changes.

Residuals (seen minus predicted, in degrees)
line  time                      azimuth  elevation  on the sky
   1  2026-12-31T05:19:13.984Z  +15.192     -4.702      14.606  outlier
   2  2026-12-31T05:20:19.081Z  +20.208     -2.018      17.708  outlier
   3  2026-12-31T05:24:09.579Z   +8.822     +5.687      10.095  outlier
   4  2027-01-01T06:05:21.932Z   -0.006     -0.011       0.012
   5  2027-01-01T06:09:51.113Z   +0.014     -0.005       0.007
   6  2027-01-01T06:11:39.604Z   -0.005     -0.001       0.005
   7  2027-01-02T04:57:51.548Z   -0.013     +0.013       0.018
   8  2027-01-02T05:01:52.150Z   -0.005     +0.014       0.014
   9  2027-01-02T05:04:12.366Z   +0.012     -0.003       0.012
  10  2027-01-02T06:55:02.657Z   +0.009     -0.013       0.015
  11  2027-01-02T06:58:57.586Z   -0.004     -0.007       0.007
  12  2027-01-02T07:01:42.039Z   +0.002     +0.006       0.006

Outliers, left out of the fit: lines 1, 2, 3

Visible passes above 10 degrees, from 2027-01-16T00:00:00Z to 2027-01-16T00:00:00Z
none

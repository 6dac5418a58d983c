# Simulated sightings of a made-up rocket body, from 52.2 N, 0.12 E, 20 m.
# They have 0.05 degrees of noise, and the time on line 9 is three seconds late.
2027-01-03T06:01:39.673Z  257.01  30.55
2027-01-03T06:02:30.060Z  240.43  29.64
2027-01-03T06:04:10.834Z  214.27  22.22
2027-01-04T04:05:54.346Z  117.24  29.89
2027-01-04T04:06:56.257Z  124.30  21.08
2027-01-05T05:34:16.740Z  217.95  26.53
2027-01-05T05:34:39.877Z  213.26  24.65
2027-01-05T05:35:17.151Z  205.61  20.74
2027-01-06T18:28:26.009Z  152.71  21.98
2027-01-06T18:29:28.783Z  139.08  28.14
2027-01-06T18:30:00.170Z  129.94  30.72  0.2  # through thin cloud

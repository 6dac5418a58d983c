2027-01-03T06:01:39.673Z  257.01  30.55
2027-01-03T06:02:30.060Z   60.43  29.64
2027-01-05T05:34:16.740Z  217.95  26.53

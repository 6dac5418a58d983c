2027-01-04T04:05:54.346Z  117.24  29.89
2027-01-04T04:06:56.257Z  124.30  21.08
2027-01-05T05:34:16.740Z  217.95  26.53
2027-01-05T05:35:17.151Z  205.61  20.74

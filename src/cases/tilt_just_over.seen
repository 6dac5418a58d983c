2027-01-05T06:40:38.805Z 212.7269500 24.2557850
2027-01-05T06:42:33.203Z 137.2991915 39.7537097
2027-01-05T06:43:48.355Z 99.5737607 23.5061053

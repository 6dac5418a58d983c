2027-01-05T06:41:06.039Z 205.6378000 28.9315000
2027-01-05T06:42:25.064Z 149.0072000 41.4051000
2027-01-05T06:42:55.770Z 124.3561000 36.4775000

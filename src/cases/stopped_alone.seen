2027-01-05T06:40:33.055Z 215.3676000 22.3996000
2027-01-05T06:41:24.782Z 196.0965000 33.7994000
2027-01-06T05:53:18.600Z 176.5917000 28.0867000
2027-01-06T05:54:16.283Z 140.7731000 30.4231000

2027-01-01T17:19:11.644Z 99.5795815 21.8067647
2027-01-01T17:21:22.129Z 63.4106429 24.9215401
2027-01-01T17:23:04.363Z 38.1331887 19.5907995

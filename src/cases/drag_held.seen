2027-01-10T05:18:15.222Z 219.7474732 64.9831719
2027-01-10T05:20:09.213Z 174.2416205 35.9817261
2027-01-10T05:21:22.149Z 167.9832042 23.3682175

2027-01-03T06:06:34.789Z 123.2110857 15.7716542
2027-01-03T06:09:15.453Z 80.3954953 21.1282901
2027-01-03T06:10:42.472Z 55.9903617 16.7443358
2027-01-03T17:12:02.751Z 33.9608104 28.3116126
2027-01-03T17:12:25.105Z 41.8585048 31.1705857
2027-01-03T17:16:59.454Z 131.3849722 16.5315969
2027-01-04T18:17:10.907Z 334.5252976 23.8546006
2027-01-04T18:22:10.162Z 199.1513000 32.7269000
2027-01-04T18:23:57.150Z 188.5693854 16.4763554
2027-01-08T17:18:05.295Z 359.8236901 41.0042402
2027-01-08T17:20:51.119Z 148.0589552 58.8522349
2027-01-08T17:23:04.208Z 162.4097665 26.4324231
2027-01-09T05:31:09.867Z 118.7726046 17.3655439
2027-01-09T05:31:37.917Z 111.5622666 19.1844361
2027-01-09T05:33:18.949Z 79.0949042 21.2272027
2027-01-09T18:23:19.114Z 315.6675107 18.9703750
2027-01-09T18:23:23.398Z 314.8677927 19.3833203
2027-01-09T18:24:59.329Z 289.7549896 28.1575497

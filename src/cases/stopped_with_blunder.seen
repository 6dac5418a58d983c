2027-01-03T05:14:17.364Z 1.1911000 26.8813291
2027-01-03T05:15:12.889Z 15.7063930 32.9681436
2027-01-06T06:18:57.407Z 184.8860617 34.1912037
2027-01-06T06:19:38.463Z 180.4228000 28.7568000
2027-01-10T05:20:25.399Z 172.4616218 32.8962301
2027-01-10T05:21:02.628Z 169.2662297 26.3439967

2027-01-04T10:15:01.257Z 334.200 22.447
2027-01-04T10:18:46.257Z 175.852 75.891
2027-01-04T10:22:31.257Z 157.978 16.086
2027-01-04T20:57:21.257Z 169.640 15.741
2027-01-04T20:58:06.257Z 162.515 19.911
2027-01-04T20:58:51.257Z 153.091 24.202
2027-01-08T19:40:01.257Z 154.968 15.117
2027-01-08T19:42:41.257Z 116.274 22.220
2027-01-08T19:45:21.257Z 77.194 15.424
2027-01-09T20:37:11.257Z 220.867 15.784
2027-01-09T20:41:11.257Z 293.453 51.762
2027-01-09T20:45:11.257Z 5.399 15.548

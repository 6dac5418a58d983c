2027-01-05T06:41:22.380Z 194.0545444 34.3191557
2027-01-05T06:42:55.357Z 120.5789180 34.9646084
2027-01-06T05:53:37.988Z 159.7936199 30.5090375
2027-01-06T05:54:33.006Z 125.9602611 27.7978976

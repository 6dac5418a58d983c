2006-06-26T19:14:21.188Z 212.1914 17.1796
2006-06-26T19:14:51.188Z 210.7642 25.5133
2006-06-26T19:15:21.188Z 207.4082 41.4148
2006-06-26T19:15:51.188Z 185.3136 72.6543
2006-06-29T03:15:49.311Z 318.9089 15.7416
2006-06-29T03:16:19.311Z 316.8566 23.4580
2006-06-29T03:16:49.311Z 311.9209 37.1938
2006-06-29T03:17:19.311Z 290.5873 63.5732

2027-01-04T17:18:58.616Z 109.0040000 29.7546000
2027-01-04T17:15:01.955Z 66.5039064 61.1183571
2027-01-04T17:09:34.024Z 328.9457402 36.3437557
2027-01-02T19:39:14.932Z 178.5607074 22.9445951
2027-01-02T19:35:21.599Z 219.8027814 49.7223618
2027-01-02T19:30:56.207Z 293.6759364 37.6592516
2027-01-01T18:59:47.355Z 146.3664279 34.8852053
2027-01-01T18:55:28.585Z 253.4565291 83.8466139
2027-01-01T18:50:58.954Z 315.3485044 36.5656623
2026-12-31T18:18:38.805Z 94.2814359 52.7428408
2026-12-31T18:15:29.204Z 7.9430686 64.0538962
2026-12-31T18:10:19.357Z 322.6209126 27.2707315
2026-12-30T17:42:27.085Z 90.1892464 23.1549183
2026-12-30T17:35:57.852Z 8.9807000 48.9335000
2026-12-30T17:30:08.009Z 320.3330000 21.9019000

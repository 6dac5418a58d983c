2026-12-30T17:31:48.588Z 328.4820495 30.2919986
2026-12-30T17:38:00.811Z 47.8552699 47.8444486
2026-12-30T17:40:57.526Z 81.3718923 31.7185010
2026-12-31T18:09:37.170Z 320.9979061 23.7298056
2026-12-31T18:16:28.446Z 39.9906005 67.2797429
2026-12-31T18:21:07.035Z 112.2471670 30.9442841
2027-01-01T18:48:23.932Z 316.4235876 21.6445146
2027-01-01T18:55:10.519Z 281.7787681 81.0300509
2027-01-01T18:58:42.148Z 147.9669534 45.9368830
2027-01-02T19:27:41.204Z 309.1994588 20.7961990
2027-01-02T19:32:56.251Z 269.8408641 49.1386887
2027-01-02T19:36:53.249Z 196.4161064 39.7488975

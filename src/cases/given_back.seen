2027-01-02T05:28:14.824Z 352.0950820 22.0584317
2027-01-02T05:31:54.109Z 62.1083216 37.6799516
2027-01-02T05:33:16.033Z 88.8162332 29.4342979
2027-01-02T05:29:37.533Z 9.4594488 31.5699407
2027-01-02T05:31:43.650Z 57.7283117 38.0998451
2027-01-02T05:34:46.284Z 105.1412017 19.3247415

2027-01-02T05:29:58.588Z 15.7566893 33.8926813
2027-01-02T05:31:23.114Z 49.0721380 38.7306235
2027-01-02T05:33:55.470Z 97.2220117 24.9183086
2027-01-02T05:28:58.400Z 0.1051407 26.9850996
2027-01-02T05:28:10.978Z 181.3971000 21.6062000

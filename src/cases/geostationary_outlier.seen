2027-01-01T16:46:43.609Z 172.8880 75.7846
2027-01-01T18:52:43.609Z 172.8789 75.7838
2027-01-01T19:58:43.609Z 172.8520 75.7874
2027-01-01T20:28:43.609Z 172.8573 75.7863
2027-01-01T22:28:43.609Z 172.8658 75.7929
2027-01-01T22:46:43.609Z 172.8489 75.7932
2027-01-02T02:22:43.609Z 172.8351 75.8030
2027-01-02T02:46:43.609Z 172.8203 75.8010
2027-01-02T04:22:43.609Z 172.8321 75.8017
2027-01-02T09:34:43.609Z 172.8705 75.7949
2027-01-02T10:16:43.609Z 172.8745 75.7936
2027-01-02T11:28:43.609Z 172.8972 75.8015
2027-01-04T08:14:56.309Z 172.9390 75.7997
2027-01-04T10:08:56.309Z 172.9683 75.7949
2027-01-04T11:20:56.309Z 172.9547 75.7990
2027-01-05T20:48:42.883Z 173.0037 75.7999
2027-01-05T22:48:42.883Z 172.9977 75.7999
2027-01-05T23:24:42.883Z 172.9915 75.7947

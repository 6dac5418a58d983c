2027-01-02T00:16:18.271Z 191.9714909 17.1835117
2027-01-02T00:16:25.455Z 187.4164401 18.4261381
2027-01-02T00:16:43.432Z 173.7280143 20.8271508
2027-01-02T00:17:50.109Z 119.1508294 17.1198080
2027-01-03T01:20:18.018Z 256.1938797 18.6316746
2027-01-03T01:20:36.798Z 253.0698775 25.4947795
2027-01-03T01:21:09.968Z 232.7026520 53.9001144
2027-01-03T01:21:33.212Z 136.2248046 64.2140127
2027-01-06T22:43:18.676Z 186.5588846 25.7277101
2027-01-06T22:44:18.715Z 108.9737524 15.5740627

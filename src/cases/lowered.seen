2027-01-05T05:10:02.196Z 214.3936567 38.7513438
2027-01-05T05:12:51.013Z 188.5848862 23.5138031
2027-01-05T05:14:05.812Z 182.4732885 17.2402934
2027-01-06T18:35:29.100Z 143.1897031 20.5881196
2027-01-06T18:35:38.410Z 141.5098572 21.2567171
2027-01-06T18:35:58.848Z 137.6827086 22.5680951
2027-01-08T18:49:01.328Z 169.5532630 30.8534837
2027-01-08T18:50:28.432Z 148.4416523 42.2379597
2027-01-08T18:50:36.471Z 145.8242095 43.0868746

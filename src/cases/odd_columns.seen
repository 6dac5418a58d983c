2027-01-03T06:44:49.409Z 156.8119887 24.1209139
2027-01-03T06:45:50.727Z 130.7271000 23.1736000
2027-01-03T06:46:01.476Z 121.7522914 21.4133070

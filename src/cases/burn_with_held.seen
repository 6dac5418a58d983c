2027-01-11T05:06:20.992Z 167.5734000 27.9180000
2027-01-11T05:05:29.870Z 172.4082000 37.9306000
2027-01-11T05:04:45.453Z 178.2380631 46.5115075
2027-01-10T05:21:24.884Z 167.7504200 22.9741283
2027-01-10T05:19:48.066Z 177.4821957 40.7622798
2027-01-10T05:18:05.595Z 229.8463536 66.3779161

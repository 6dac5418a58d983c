2027-01-03T14:34:20.000Z 185.1949 15.0280
2027-01-03T14:39:00.000Z 132.5667 32.0979
2027-01-03T14:43:40.000Z 78.3082 15.7496
2027-01-04T13:33:00.000Z 143.7599 15.2807
2027-01-04T13:34:50.000Z 125.2270 16.9828
2027-01-04T13:36:40.000Z 106.6373 15.4376
2027-01-05T14:15:40.000Z 195.4171 16.5575
2027-01-05T14:20:40.000Z 132.4785 40.7374
2027-01-05T14:25:40.000Z 72.0691 15.8487

2027-01-28T14:42:17.000Z 180 40
2027-01-13T19:52:31.000Z 180 40
2027-01-05T22:08:20.000Z 180 40
2027-01-30T09:00:56.000Z 180 40
2027-01-03T15:10:47.000Z 180 40
2027-01-22T19:53:18.000Z 180 40

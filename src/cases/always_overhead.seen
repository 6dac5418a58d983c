2006-06-26T13:07:38.000Z 360 90
2006-06-26T14:03:33.000Z 153 90
2006-06-26T13:00:56.000Z 360 90 1e-6

2027-01-05T06:40:38.541Z 215.4644279 22.4183755
2027-01-05T06:42:59.789Z 124.6803205 36.3636596
2027-01-06T05:52:49.018Z 193.5830232 22.7044986
2027-01-06T05:53:22.003Z 179.2731031 27.5058015

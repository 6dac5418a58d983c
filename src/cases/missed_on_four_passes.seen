2027-01-03T17:30:56.036Z 303.1945931 17.3833727
2027-01-04T18:17:02.724Z 245.0713762 18.4919333
2027-01-05T07:06:12.354Z 145.0433846 15.9871907
2027-01-05T17:04:05.567Z 193.1446114 40.8144419

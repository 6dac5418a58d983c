2027-01-03T06:01:39.673Z  257.01  30.55
2027-01-03T06:04:10.834Z  214.27  22.22
2027-01-06T19:29:28.783Z  139.08  28.14

1 99001U 85999B   27001.50000000  .00000000  00000-0  00000-0 0  9994
2 99001   0.0039 251.8475 0003764  81.9371 223.5770  1.00262929 12341

1 99001U 85999B   27001.50000000  .00000000  00000-0  34590-4 0  9999
2 99001  63.0421 210.2718 0020983 278.9396 156.8375 14.44472381 12347

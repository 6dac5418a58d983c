1 99001U 85999B   27001.50000000  .00000000  00000-0  84000-4 0  9990
2 99001  51.6400 156.5000 0005000  10.0000 200.0000 15.50000000 12343

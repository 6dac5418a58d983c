1 99001U 85999B   27001.50000000  .00000000  00000-0  20000-3 0  9999
2 99001 051.6400 163.0000 0005000 360.0000 200.4000 15.50000000 12348

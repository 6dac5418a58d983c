1 99001U 85999B   27001.50000000  .00000000  00000-0  10000-2 0  9997
2 99001  51.6000 163.0000 0005000  10.0000 200.0500 16.24000000 12349

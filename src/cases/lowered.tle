1 99001U 85999B   27001.50000000  .00000000  00000-0  20000-4 0  9990
2 99001  65.0000  28.8577 0592524 300.2907 289.3896 13.88850144 12344

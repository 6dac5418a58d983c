1 99001U 85999B   27001.50000000  .00000000  00000-0  20000-4 0  9990
2 99001  82.5000 205.4846 0681477  92.6740 106.7605 13.48558757 12344

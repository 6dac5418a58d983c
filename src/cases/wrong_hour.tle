1 99001U 85999B   27001.50000000  .00000000  00000-0  50000-4 0  9993
2 99001  65.0200 225.1500 0911000 255.5800  99.1200 13.64800000 12348

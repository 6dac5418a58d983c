1 99001U 85999B   27001.50000000  .00000000  00000-0  35000-3 0  9995
2 99001  65.0200  60.3100 0911000  75.6000 254.4000 13.64800000 12340

1 99001U 85999B   27001.50000000  .00000000  00000-0  20000-4 0  9990
2 99001  65.0000 345.3863 0430841 133.1558 251.4379 13.66524372 12340

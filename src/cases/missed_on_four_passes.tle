1 99001U 85999B   27001.50000000  .00000000  00000-0  20000-4 0  9990
2 99001  63.3786 220.4230 1113904 160.5362 252.1806 12.63838844 12340

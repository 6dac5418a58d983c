1 99001U 85999B   27001.50000000  .00000000  00000-0  20000-4 0  9990
2 99001  71.3032 168.4437 0819121 311.3190 146.6291 12.52582151 12341

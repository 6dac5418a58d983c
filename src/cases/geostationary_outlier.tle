1 99001U 85999B   27001.50000000  .00000000  00000-0  00000-0 0  9994
2 99001   0.0104 302.5274 0010488  39.7726 224.6000  1.00270000 12348

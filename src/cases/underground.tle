1 99001U 85999B   27001.50000000  .00000000  00000-0  00000-0 0  9994
2 99001   0.0000 119.6156 9000000   2.7063 267.9542 16.40000000 12343

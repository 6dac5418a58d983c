1 99001U 85999B   27001.50000000  .00000000  00000-0  50000-4 0  9993
2 99001  89.5000 198.0000 0016550 105.4892 254.6612 14.14822830 12346

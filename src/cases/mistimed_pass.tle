1 99001U 85999B   27001.50000000  .00000000  00000-0  50000-4 0  9993
2 99001  70.9947 168.9729 0868500  81.5921   1.4676 12.58551967 12345

1 99001U 85999B   27001.50000000  .00000000  00000-0  10000-2 0  9997
2 99001  51.6000  48.3711 0005000  10.0000 305.0761 16.30000000 12345

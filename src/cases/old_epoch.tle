1 99001U 85999B   26001.50000000  .00000000  00000-0  10652-3 0  9990
2 99001  50.1271 119.9645 0025680 152.8375 191.3199 13.58117492 12348

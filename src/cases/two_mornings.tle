1 99001U 85999B   26355.50000000  .00000210  00000-0  84000-4 0  9994
2 99001  70.9948  48.3873 0018400 112.4000 248.4430 14.14735111 12345

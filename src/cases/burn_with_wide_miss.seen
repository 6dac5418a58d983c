2027-01-10T05:18:25.924Z 210.2573366 62.3861095
2027-01-10T05:19:43.116Z 178.2578012 42.3057078
2027-01-10T05:20:40.855Z 171.0757428 29.6461861
2027-01-11T05:04:24.444Z 183.5636436 52.8377499
2027-01-11T05:06:43.330Z 169.9746000 33.0254000
2027-01-11T05:07:42.695Z 165.4153000 22.5347000

2026-12-30T17:29:55.120Z 320.1718712 21.7047836
2026-12-30T17:37:23.787Z 37.3295551 49.6099182
2026-12-30T17:42:42.533Z 91.4155437 21.8031121
2026-12-31T18:10:26.430Z 322.9428716 27.8985957
2026-12-31T18:14:19.898Z 345.9942160 55.1805496
2026-12-31T18:20:38.041Z 110.0882075 34.7252893
2027-01-01T18:50:16.759Z 315.7871778 31.8641578
2027-01-01T18:52:59.620Z 312.3475301 54.1528548
2027-01-01T18:57:19.156Z 153.1531502 63.5106949
2027-01-02T19:29:11.722Z 303.9424168 27.9040422
2027-01-02T19:35:16.570Z 221.4516681 50.1000769
2027-01-02T19:38:10.213Z 184.8614637 30.2393508
2027-01-03T18:18:57.528Z 316.5538000 25.7048000
2027-01-03T18:24:09.230Z 307.4614000 71.3004000
2027-01-03T18:27:55.594Z 146.7942000 52.3321000

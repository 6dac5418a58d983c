2026-12-30T17:31:03.351Z 324.7292023 26.6950055
2026-12-30T17:34:35.968Z 351.7426825 44.3516047
2026-12-30T17:39:36.346Z 69.3251599 39.8825862
2026-12-30T19:21:18.949Z 315.1846087 31.0493388
2026-12-30T19:25:11.647Z 303.8767186 65.8008484
2026-12-30T19:28:39.266Z 156.4676146 60.8376925
2026-12-30T21:10:51.902Z 289.5467658 21.5018270
2026-12-30T21:12:36.679Z 275.6767266 25.6821616
2026-12-30T21:14:08.841Z 260.3455985 27.5257195
2026-12-31T18:11:12.300Z 325.2230114 32.2266317
2026-12-31T18:13:48.759Z 340.1197432 50.8612239
2026-12-31T18:20:19.212Z 108.4744642 37.3120641
2026-12-31T20:01:07.688Z 299.2815916 31.6809419
2026-12-31T20:02:11.278Z 291.8904579 37.6392433
2026-12-31T20:06:36.282Z 219.5270254 47.8284413
2027-01-01T16:59:23.943Z 322.5785505 24.4726093
2027-01-01T17:03:39.120Z 354.9202432 44.9366456
2027-01-01T17:11:10.978Z 88.5465522 23.2681926

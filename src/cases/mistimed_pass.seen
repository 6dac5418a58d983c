2026-12-31T05:19:13.984Z 145.8540000 24.4570000
2026-12-31T05:20:19.081Z 129.1268000 29.4742000
2026-12-31T05:24:09.579Z 60.4219000 19.0115000
2027-01-01T06:05:21.932Z 201.8480514 22.0137973
2027-01-01T06:09:51.113Z 53.7735179 64.9289847
2027-01-01T06:11:39.604Z 36.2872879 30.5516583
2027-01-02T04:57:51.548Z 161.2129492 16.9645049
2027-01-02T05:01:52.150Z 98.7542311 31.4969929
2027-01-02T05:04:12.366Z 60.2179957 19.2869232
2027-01-02T06:55:02.657Z 247.3160752 21.8474688
2027-01-02T06:58:57.586Z 333.1753564 41.5120768
2027-01-02T07:01:42.039Z 15.3769303 17.8250155

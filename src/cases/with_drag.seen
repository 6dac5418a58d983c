2026-12-26T07:09:46.841Z 9.9443983 23.8648300
2026-12-26T07:10:27.786Z 31.5627167 27.1120238
2026-12-26T07:12:09.230Z 77.7737650 20.4695515
2026-12-29T07:17:03.653Z 332.6442023 30.7667434
2026-12-29T07:19:01.288Z 90.8828001 57.4694225
2026-12-29T07:19:22.827Z 105.6397667 47.9873210
2026-12-31T06:45:31.508Z 330.0671783 22.9147174
2026-12-31T06:46:03.558Z 336.0502393 31.8950914
2026-12-31T06:48:54.171Z 113.2146757 34.7540253
2027-01-03T06:53:07.281Z 295.5229682 26.7870064
2027-01-03T06:55:52.708Z 184.3568601 39.5564093
2027-01-03T06:57:22.459Z 164.1582759 21.9390034
2027-01-05T06:22:40.058Z 277.7352690 44.2354214
2027-01-05T06:24:59.805Z 171.4048265 34.1361888
2027-01-05T06:25:42.327Z 163.7006086 25.5679487
2027-01-08T06:29:28.483Z 258.0823748 21.5876873
2027-01-08T06:30:33.664Z 233.4179859 23.4658251
2027-01-08T06:31:46.454Z 209.8791877 20.2420305

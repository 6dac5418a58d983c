2027-01-06T04:31:13.055Z 20.6424029 31.6676756
2027-01-06T04:32:04.782Z 38.7977892 34.2860287
2027-01-06T04:33:26.660Z 68.3214021 31.7351924
2027-01-06T04:34:22.935Z 83.9150858 26.5916845

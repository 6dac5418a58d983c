2027-01-06T04:32:16.963Z 43.3359965 34.4517142
2027-01-06T04:32:43.987Z 53.6954592 34.0794551
2027-01-06T04:33:53.289Z 76.3921039 29.4174263
2027-01-06T04:34:24.455Z 84.3149155 26.3767016

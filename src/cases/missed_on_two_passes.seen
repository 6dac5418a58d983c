2027-01-03T03:56:24.111Z 100.8149569 26.4161644
2027-01-03T03:58:00.991Z 84.4256282 27.8558664
2027-01-04T04:50:48.704Z 143.9426926 49.5047650
2027-01-04T04:57:36.253Z 45.0501526 31.5422502

2027-01-03T16:47:14.403Z 169.3289590 17.3208316
2027-01-03T16:47:18.337Z 169.0487739 17.4593341
2027-01-03T16:47:27.789Z 168.0387405 18.2069183
2027-01-21T18:51:58.434Z 336.5341350 16.1624322
2027-01-21T18:52:22.504Z 340.9374218 17.9426248
2027-01-21T18:52:44.690Z 345.7332773 19.5447757

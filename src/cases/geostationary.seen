2027-02-12T00:20:00.000Z 178.8033 75.9353
2027-02-12T03:20:00.000Z 178.8948 75.8334
2027-02-12T06:20:00.000Z 179.1159 75.7713
2027-02-18T00:20:00.000Z 180.7954 75.9240
2027-02-18T03:20:00.000Z 180.9104 75.8062
2027-02-18T06:20:00.000Z 181.0727 75.7453
2027-02-24T06:25:00.000Z 183.2848 75.7180
2027-02-24T08:55:00.000Z 183.4506 75.7372
2027-02-24T11:25:00.000Z 183.5573 75.8213

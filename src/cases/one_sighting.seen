2027-01-10T05:18:08.004Z 227.2401150 66.0409801

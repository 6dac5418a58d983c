--latitude -7 --longitude 127 --days 0

--latitude 12 --longitude -85 --accuracy 0.002 --days 0

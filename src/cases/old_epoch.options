--latitude 41 --longitude -121 --accuracy 0.002 --days 0

--latitude 52.2 --longitude 0.12 --height 20 --accuracy 0.05 --days 0

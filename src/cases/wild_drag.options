--latitude 35 --longitude -80 --height 90 --accuracy 0.05 --days 0 --fit drag

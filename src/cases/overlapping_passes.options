--latitude 35 --longitude -80 --height 90 --days 0

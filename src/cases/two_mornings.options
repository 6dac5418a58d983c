--latitude 52.2 --longitude 0.12 --height 20 --accuracy 0.05 --from 2027-01-06T12:00:00Z --days 1

--latitude 52.2 --longitude 0.12 --height 20 --accuracy 0.006 --from 2027-01-12T00:00:00Z --days 0

--latitude 52.2 --longitude 0.12 --height 20 --accuracy 0.5 --from 2027-01-16T00:00:00Z --days 0 --fit node
